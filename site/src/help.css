.help {
  width: 40rem;
  border: 3px solid var(--ink);
  background: var(--paper);
  color: var(--ink);
}

.help header {
  display: flex;
  align-items: center;
  justify-content: space-between;
  margin-bottom: 0.75rem;
}

.help h3 {
  margin-block: 1rem 0.4rem;
}
