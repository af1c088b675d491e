.brood {
  grid-area: brood;
  display: grid;
  grid-template-columns: repeat(6, minmax(0, 1fr));
  gap: 10px;
  margin: 0;
  padding: 0;
  list-style: none;
}

li {
  margin: 0;
}

.chick {
  display: grid;
  grid-template-columns: minmax(0, 1fr);
  align-content: space-between;
  gap: 3px;
  width: 100%;
  height: 100%;
  padding: 8px 10px;
  border: 1px solid var(--edge);
  border-radius: 14px;
  background: var(--paper);
  font-size: 0.8rem;
  line-height: 1.25;
  text-align: start;
}

.chick:hover,
.chick[aria-pressed="true"] {
  border-color: var(--ink);
}

.chick[aria-pressed="true"] {
  background: #fdeec2;
}

.name,
.parent,
.likeness {
  display: flex;
  align-items: center;
  gap: 6px;
}

.name {
  min-height: 24px;
}

.name > i {
  flex: none;
  width: 10px;
  height: 10px;
  border-radius: 50%;
}

.name b {
  margin-inline-end: auto;
  font: 700 1.15rem var(--font-heading);
}

.need {
  display: grid;
  padding: 4px;
  border-radius: 50%;
  color: #a8957c;
}

.need.met {
  background: #ffd84d;
  color: var(--ink);
}

.parent {
  font: italic 0.88rem/1.08 var(--font-heading);
}

.parent svg {
  flex: none;
  width: 42px;
  height: 42px;
  margin-block: 2px;
  border-radius: 50%;
  background: #f5ead3;
  stroke: var(--ink);
  stroke-width: 2;
  stroke-linejoin: round;
}

/* This keeps room for two lines, so that the page doesn't jump as the words change. */
.leader {
  display: flex;
  align-items: center;
  min-height: 2.5em;
  text-wrap: balance;
  color: var(--soft-ink);
}

.strong {
  color: #2c7038;
}

.likeness > :first-child {
  min-width: 4.7em;
  font-weight: 700;
}

.bar {
  position: relative;
  flex: 1;
  height: 8px;
  border-radius: 4px;
  background: #eadcc0;
}

.bar span {
  display: block;
  height: 100%;
  border-radius: inherit;
  background: #a9652f;
}

.devoted .bar span {
  background: #3f9a4f;
}

.bar i {
  position: absolute;
  inset-block: -3px;
  width: 2px;
  background: var(--ink);
}

@media (max-width: 900px), (min-width: 560px) and (max-height: 500px) and (min-aspect-ratio: 3 / 2) {
  .brood {
    grid-template-columns: repeat(auto-fit, minmax(max(150px, 30%), 1fr));
  }
}
