/* There's always room for two lines, so that the buttons stay put while a wire is drawn. */
.advice {
  min-height: 2lh;
  font-size: 1.05rem;
  font-weight: 700;
  line-height: 1.3;
}

.readings,
.main-buttons,
.tools {
  display: flex;
  gap: 0.4rem;
  margin: 0;
}

.readings > div {
  flex: 1;
  padding: 0.35rem 0.2rem;
  border-radius: var(--radius);
  background: var(--tile);
  text-align: center;
}

.readings dt {
  color: var(--faded-ink);
  font-size: 0.8rem;
}

.readings dd {
  margin: 0;
  font-size: 1.2rem;
  font-weight: 800;
  font-variant-numeric: tabular-nums;
  white-space: nowrap;
}

button.big {
  flex: 1;
  min-height: 3.1rem;
  border: 3px solid var(--ink);
  box-shadow: 0 4px 0 var(--ink);
  font-size: 1.25rem;
  font-weight: 800;
}

button.next {
  background: #84dc8a;
}

button.big:active {
  box-shadow: 0 1px 0 var(--ink);
  translate: 0 3px;
}

.tools {
  container-type: inline-size;
}

.tools:not(.crowded) {
  container-name: four-tools;
}

/* With their icons above their words, the buttons fit in a row in any panel. */
.tools button {
  flex: 1;
  flex-direction: column;
  gap: 0.1rem;
  padding: 0.25rem 0.1rem;
  border: 2px solid var(--ink);
  background: var(--paper);
  font-weight: 700;
}

/* Four of them have room to be ordinary buttons, except in the narrowest panel. */
@container four-tools (width >= 21rem) {
  .tools button {
    flex-direction: row;
    gap: revert-layer;
    padding-block: revert-layer;
    padding-inline: 0.4rem;
  }
}

.tools button[aria-pressed="true"] {
  background: #8dffb0;
}

.goal {
  display: flex;
  flex-wrap: wrap;
  align-items: baseline;
  justify-content: space-between;
  color: var(--faded-ink);
  font-size: 0.85rem;
}

@media (forced-colors: active) {
  /* The browser doesn't force its colors on a button that's pressed, so ours would show through. */
  .tools button[aria-pressed="true"] {
    border-color: ButtonText;
    background: Highlight;
    color: HighlightText;
  }

  /* Dashes mark a disabled button, since fading would make it hard to read. */
  button.big:disabled,
  .tools button:disabled {
    border-style: dashed;
    opacity: 1;
  }
}
