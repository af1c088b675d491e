header {
  grid-area: top;
  display: flex;
  flex-wrap: wrap;
  align-items: center;
  justify-content: space-between;
  gap: 0 8px;
}

h1 {
  margin: 0;
  font: italic 700 clamp(1.4rem, 3vw, 1.8rem) / 1.2 var(--font-heading);
}

.raising {
  margin: 0;
  font: italic 1.05rem var(--font-heading);
}

.learning,
.tools {
  display: flex;
  align-items: center;
}

.learning {
  gap: 3px;
  margin: 0;
  font-size: 0.85rem;
}

/* Each day of learning is a small egg. */
.learning i {
  width: 0.85em;
  height: 1.1em;
  border: 1.5px solid var(--ink);
  border-radius: 50% / 60% 60% 40% 40%;
  background: #ffd84d;
}

.learning .spent {
  border-color: #b8a586;
  background: none;
}

.learning span {
  margin-inline-start: 4px;
}

@media (max-width: 640px) {
  /* The brood's name takes the rest of the title's line. */
  .raising {
    flex: 1 0 calc(100% - 16rem);
    text-align: end;
    white-space: nowrap;
  }
}
