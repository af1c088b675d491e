.wardrobe {
  display: grid;
  gap: 6px;
}

[role="group"] {
  display: flex;
  gap: 5px;
}

button {
  position: relative;
  flex: auto;
  padding-inline: 4px;
}

button[aria-pressed="true"] {
  border-color: var(--ink);
  background: #ffe58a;
  box-shadow: 0 0 0 1px var(--ink);
  color: var(--ink);
}

button i {
  width: 20px;
  height: 20px;
  border: 1.5px solid var(--ink);
  border-radius: 50%;
}

.hens::after,
.key::before {
  content: "♥" / "";
  color: #e8507a;
}

.hens::after {
  position: absolute;
  top: 2px;
  right: 3px;
  font-size: 0.75rem;
  line-height: 1;
}

.key::before {
  margin-inline-end: 4px;
}

small {
  display: flex;
  justify-content: space-between;
}
