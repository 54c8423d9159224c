.legend {
  display: grid;
  gap: 0.35rem;
}

.switch {
  display: flex;
  gap: 0.5rem;
  align-items: center;
}

.switch label {
  font-weight: 700;
}

.no-map {
  color: var(--faded-ink);
  font-size: 0.85rem;
}

.bands,
.slowest {
  margin: 0;
  padding: 0;
  font-size: 0.85rem;
  line-height: 1.3;
  list-style: none;
}

.bands {
  display: flex;
  gap: 0.4rem;
}

.bands li {
  display: grid;
  flex: 1;
  grid-template-columns: auto auto;
  gap: 0 0.3rem;
  place-content: center;
  place-items: center;
  margin: 0;
  padding: 0.3rem 0.1rem;
  border-radius: var(--radius);
  background: var(--tile);
  white-space: nowrap;
}

.bands canvas {
  width: 1.5rem;
  height: 1.5rem;
  border: 1px solid var(--ink);
  border-radius: 5px;
}

.band,
.bands small {
  grid-column: span 2;
}

.count {
  font-size: 1.05rem;
  font-variant-numeric: tabular-nums;
}

.bands small {
  color: var(--faded-ink);
}
