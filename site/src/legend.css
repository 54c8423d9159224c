.legend {
  display: grid;
  gap: 0.35rem;
}

.switch {
  display: flex;
  gap: 0.5rem;
  align-items: center;
}

.switch label {
  font-weight: 700;
}

.no-map {
  color: #65566b;
  font-size: 0.85rem;
}

.bands,
.slowest {
  margin: 0;
  padding: 0;
  font-size: 0.85rem;
  line-height: 1.3;
  list-style: none;
}

.bands {
  display: flex;
  gap: 0.4rem;
}

.bands li {
  display: grid;
  flex: 1;
  justify-items: center;
  margin: 0;
  padding: 0.3rem 0.1rem;
  border-radius: var(--radius);
  background: #f1dfba;
  white-space: nowrap;
}

.count {
  font-size: 1.05rem;
  font-variant-numeric: tabular-nums;
}

.bands small {
  color: #65566b;
}

.slowest li {
  margin: 0;
}
