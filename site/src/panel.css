.panel {
  grid-area: panel;
  display: flex;
  flex-direction: column;
  gap: 10px;
  padding: 14px 16px;
  border: 1px solid var(--edge);
  border-radius: 14px;
  background: var(--paper);
}

hgroup p {
  color: var(--primary-text);
  font-size: 0.72rem;
  font-weight: 700;
  letter-spacing: 0.1em;
  text-transform: uppercase;
}

p {
  margin: 0;
}

.story {
  font: 1.02rem/1.35 var(--font-heading);
}

.segmented {
  display: flex;
  width: 100%;
}

.segmented button {
  flex: 1;
  text-transform: capitalize;
}

.daylight {
  display: grid;
  grid-template-columns: 1fr 5.5rem;
  align-items: center;
  text-align: end;
}

.chores {
  margin: 0;
  padding: 0;
}

.chores li {
  display: flex;
  justify-content: space-between;
  margin: 0;
  padding: 8px 0;
  border-bottom: 1px dashed var(--edge);
}

.chores b {
  white-space: nowrap;
}

.chores .done {
  color: #2c7038;
}

.chores .done b::before {
  content: "✓ ";
}

footer {
  display: grid;
  gap: 6px;
  margin-top: auto;
}

@media (max-height: 740px) {
  .panel {
    gap: 7px;
    padding-block: 10px;
  }

  .story {
    font-size: 0.92rem;
    line-height: 1.25;
  }
}
