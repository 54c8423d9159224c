.report h2 {
  margin-bottom: 0.3rem;
  color: var(--faded-ink);
  font-size: 0.85rem;
}

.report ul {
  display: grid;
  gap: 0.25rem;
  margin: 0;
  padding: 0;
}

.report li {
  display: grid;
  grid-template-columns: 4.2rem 1fr;
  gap: 0 0.5rem;
  align-items: center;
  font-size: 0.9rem;
  line-height: 1.3;
}

.timings {
  grid-column: 2;
  color: var(--faded-ink);
  font-size: 0.85rem;
}

.grade {
  border: 2px solid var(--ink);
  border-radius: 8px;
  background: #c2e8a8;
  font-weight: 700;
  text-align: center;
}

.grade-damp,
.grade-soggy {
  background: #c4e0ff;
}

.grade-singed,
.grade-burnt {
  background: #ffc79a;
}

.key {
  display: flex;
  flex-wrap: wrap;
  gap: 0.25rem 0.75rem;
  margin: 0.4rem 0 0;
  color: var(--faded-ink);
  font-size: 0.85rem;
}

.key span {
  display: flex;
  gap: 0.25rem;
  align-items: center;
}

.key canvas {
  width: 1.25rem;
  height: 1.25rem;
  border-radius: 4px;
  background: #94b4f6;
}
