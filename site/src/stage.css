.stage {
  grid-area: stage;
  position: relative;
  align-self: start;
  overflow: hidden;
  border-radius: 14px;
  box-shadow: 0 0 0 2px var(--ink);
}

#kitchen {
  display: block;
  width: 100%;
  aspect-ratio: 1040 / 620;
  touch-action: none;
  cursor: grab;
}

#kitchen.dragging {
  cursor: grabbing;
}

.curtain {
  position: absolute;
  inset: 0;
  display: grid;
  place-content: center;
  gap: 8px;
  background: rgb(67 41 27 / 0.6);
}

.curtain h2 {
  color: var(--paper);
  font-size: 2.2rem;
  text-align: center;
}

.curtain button:not(.primary) {
  background: var(--paper);
}
