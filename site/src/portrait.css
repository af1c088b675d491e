figure {
  margin: 0;
  padding-bottom: 8px;
  border-radius: 10px;
  background: #f5ead3;
}

canvas,
figcaption {
  width: 100%;
  max-width: 290px;
  margin: 0 auto;
}

canvas {
  display: block;
  aspect-ratio: 280 / 104;
}

.alone {
  aspect-ratio: 112 / 104;
}

figcaption {
  display: grid;
  grid-template-columns: 1fr 1fr;
  color: var(--soft-ink);
  font-size: 0.72rem;
  line-height: 1.3;
  text-align: center;
}

b {
  display: block;
  color: var(--ink);
}
