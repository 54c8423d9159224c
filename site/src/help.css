.help {
  width: 40rem;
  border: 3px solid var(--ink);
  background: var(--paper);
  color: var(--ink);
}

.help header {
  display: flex;
  align-items: center;
  justify-content: space-between;
  margin-bottom: 0.75rem;
}

.help p + p {
  margin-top: 0.5rem;
}

.help h3 {
  margin-block: 1rem 0.4rem;
}

.help :global(dl.shortcuts) {
  display: block;
  columns: 14rem;
  column-gap: 2rem;
}

.tips {
  display: grid;
  gap: 0.25rem;
  margin-block: 0.5rem;
  padding-left: 1.1rem;
  line-height: 1.3;
}

.note {
  margin-inline: 0.4rem;
  padding: 0.65rem 0.9rem 0.2rem;
  background: #ffea8a;
  box-shadow: 2px 4px 0 #2d243826;
  font-size: 0.82rem;
  rotate: -1.2deg;
}

.note h2 {
  margin: 0;
  font-size: 1rem;
}
