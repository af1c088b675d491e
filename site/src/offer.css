.offer {
  width: min(46rem, 100vw - 1rem);
}

header {
  display: flex;
  align-items: center;
  justify-content: space-between;
  gap: 8px;
}

ul {
  display: grid;
  grid-template-columns: repeat(auto-fit, minmax(min(18rem, 100%), 1fr));
  gap: 10px;
  padding: 0;
  list-style: none;
}

li {
  margin: 0;
}

.clutch {
  display: grid;
  grid-template-columns: 84px minmax(0, 1fr);
  align-items: center;
  gap: 10px;
  width: 100%;
  height: 100%;
  padding: 10px;
  border: 1px solid var(--edge);
  border-radius: 14px;
  background: #f5ead3;
  color: var(--ink);
  text-align: start;
}

.clutch:hover {
  border-color: var(--ink);
}

.about {
  display: grid;
  gap: 3px;
  font-size: 0.85rem;
  line-height: 1.3;
}

b {
  font: 700 1.15rem var(--font-heading);
}

.mothers {
  color: var(--soft-ink);
}

.best {
  font-weight: 700;
}
