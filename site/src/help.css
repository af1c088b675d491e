.help {
  width: min(38rem, 100vw - 2rem);
}

.rules {
  display: block;
}

.rules dt {
  color: var(--primary-text);
  font: 700 1.1rem var(--font-heading);
}

.rules dd {
  margin: 2px 0 12px;
}
