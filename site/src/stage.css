/* The whole kitchen fits in the window, below a masthead of two lines. */
.stage {
  grid-area: stage;
  position: relative;
  place-self: start center;
  width: min(100%, (100svh - 96px) * 1040 / 620);
  overflow: hidden;
  border-radius: 14px;
  box-shadow: 0 0 0 2px var(--ink);
}

#kitchen {
  display: block;
  width: 100%;
  aspect-ratio: 1040 / 620;
  cursor: grab;
}

/* While there's nothing to steer, a swipe scrolls the page as it does anywhere else. */
#kitchen.steerable {
  touch-action: none;
}

#kitchen.dragging {
  cursor: grabbing;
}

.curtain {
  position: absolute;
  inset: 0;
  display: grid;
  place-content: center;
  gap: 8px;
  background: rgb(67 41 27 / 0.6);
}

.curtain h2 {
  color: var(--paper);
  font-size: 2.2rem;
  text-align: center;
}

.curtain button:not(.primary) {
  background: var(--paper);
}

@media (min-width: 560px) and (max-height: 500px) and (min-aspect-ratio: 3 / 2) {
  .stage {
    position: sticky;
    top: 8px;
  }
}
