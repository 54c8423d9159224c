.queue {
  display: grid;
  grid-auto-columns: minmax(0, 1fr);
  grid-auto-flow: column;
  gap: 1px;
  margin: 0;
  border: 0;
  box-shadow: none;
  overflow: visible;
}

.queue :global([role="tab"]) {
  display: grid;
  gap: 0;
  height: auto;
  margin: 0;
  padding: 2px 0;
  border: 2px solid transparent;
  border-radius: 10px;
  box-shadow: none;
}

.queue :global([role="tab"]:hover) {
  background: var(--tile);
}

.queue :global([role="tab"][aria-selected="true"]) {
  border-color: var(--ink);
  background: var(--paper);
}

.portrait {
  display: block;
  width: 100%;
  height: auto;
  border-radius: 0 0 40% 40%;
}

.turn {
  display: grid;
  gap: 0.7rem;
  margin: 0;
  padding: 0;
}

.speaker {
  display: grid;
  grid-template-columns: 4.6rem 1fr;
  gap: 0.6rem;
  align-items: center;
  padding: 0.5rem 0.7rem;
  border: 2px solid var(--ink);
  border-radius: 16px;
  background: var(--paper);
}

.speaker h2 {
  font-size: 1rem;
}

.speaker p {
  min-height: 2lh;
  font-size: 0.95rem;
  font-style: italic;
  line-height: 1.3;
}

.stars {
  color: #d3c3a3;
  font-size: 0.75rem;
  line-height: 1.2;
}

.won {
  color: #d97400;
}

.finale {
  padding: 0.5rem 0.7rem;
  border: 2px solid var(--ink);
  border-radius: 16px;
  background: #ffd75e;
  font-weight: 700;
  line-height: 1.3;
  text-align: center;
}

/* With only one color for the stars, those that aren't won are outlines. */
@media (forced-colors: active) {
  .queue :global([role="tab"]) {
    color: ButtonText;
  }

  .queue :global([role="tab"][aria-selected="true"]) {
    border-color: ButtonText;
    background: Highlight;
    color: HighlightText;
  }

  .stars,
  .won {
    color: inherit;
    forced-color-adjust: none;
  }

  .stars span:not(.won) {
    -webkit-text-fill-color: transparent;
    -webkit-text-stroke-width: 0.06em;
  }
}
