@import "stet/look";

@palette { color: #d63f31; gray: warm }

:root {
  color-scheme: light;
  --ink: #2d2438;
  --faded-ink: #65566b;
  --paper: #fffaf0;
  --tile: #f1dfba;
  --radius: 12px;
  --font-sans: ui-rounded, "Trebuchet MS", "Liberation Sans", system-ui, sans-serif;
  --font-heading: var(--font-sans);
}

html,
body {
  background: #fbeed3;
  color: var(--ink);
}

/* The toaster is as large as the window allows, and everything else goes in a column beside it. */
main {
  display: grid;
  grid-template: "stage header" auto "stage panel" 1fr / minmax(0, calc((100dvh - 2rem) * 1.25)) 22.5rem;
  gap: 0.75rem 1.25rem;
  justify-content: center;
  max-width: 100rem;
  margin-inline: auto;
  padding: 1rem;
}

main > header {
  grid-area: header;
  display: flex;
  align-items: center;
}

main > header > button {
  background: none;
  color: inherit;
}

h1,
p {
  margin: 0;
}

h1 {
  flex: 1;
  font-size: 1.55rem;
  font-weight: 800;
  letter-spacing: -0.03em;
}

/* It stays in view while the page scrolls down to the map's legend or the replay's slider. */
#toaster {
  position: sticky;
  top: 0.4rem;
  z-index: 2;
  grid-area: stage;
  align-self: start;
}

.panel {
  grid-area: panel;
  display: flex;
  flex-direction: column;
  gap: 0.75rem;
}

@media (min-width: 1700px) and (min-height: 900px) {
  :root {
    font-size: 120%;
  }
}

/* On a small phone held sideways, the panel is as narrow as on an upright one. */
@media (max-width: 640px) {
  main {
    grid-template-columns: minmax(0, calc((100dvh - 2rem) * 1.25)) 19rem;
    column-gap: 0.75rem;
    padding: 0.6rem 0.5rem;
  }
}

/* With no room beside the toaster, the panel goes under it. A finger on the toaster draws and can't
   scroll, so the toaster always leaves some of the window to swipe on. */
@media (max-aspect-ratio: 6 / 5), (width < 560px) {
  main {
    grid-template: "header" "stage" "panel" / minmax(0, 48rem);
    padding: 0.6rem 0.5rem;
  }

  #toaster {
    position: static;
    justify-self: center;
    max-width: calc((100dvh - 8rem) * 1.25);
  }
}

/* Above the panel, the toaster can follow the scroll only on a screen with room left under it. */
@media (max-aspect-ratio: 3 / 4) {
  html {
    scroll-padding-top: calc(min(80vw, 38.4rem) + 1rem);
  }

  main {
    display: flex;
    flex-direction: column;
    max-width: 49rem;
  }

  #toaster {
    position: sticky;
  }
}

/* The browser doesn't force its colors on a button that's pressed, so ours would show through. */
@media (forced-colors: active) {
  main > header > button[aria-pressed="true"] {
    border-color: ButtonText;
    background: Highlight;
    color: HighlightText;
  }
}
