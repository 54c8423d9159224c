@import "stet/look";

@palette { color: #d63f31; gray: warm }

:root {
  color-scheme: light;
  --ink: #2d2438;
  --faded-ink: #65566b;
  --paper: #fffaf0;
  --tile: #f1dfba;
  --radius: 12px;
  --font-sans: ui-rounded, "Trebuchet MS", "Liberation Sans", system-ui, sans-serif;
  --font-heading: var(--font-sans);
}

html,
body {
  background: #fbeed3;
  color: var(--ink);
}

h1,
p {
  margin: 0;
}

h1 {
  flex: 1;
  font-size: 1.55rem;
  font-weight: 800;
  letter-spacing: -0.03em;
}

main {
  gap: 0.75rem;
  justify-content: center;
  margin-inline: auto;
  padding: 0.6rem 0.5rem;
}

main > header {
  grid-area: header;
  display: flex;
  align-items: center;
}

main > header > button {
  background: none;
  color: inherit;
}

/* A finger on the toaster draws and can't scroll, so above the panel it leaves 8rem of the window's
   height to swipe on. */
#toaster {
  --widest-above-panel: calc((100dvh - 8rem) * 1.25);
  z-index: 2;
  grid-area: stage;
  align-self: start;
}

.panel {
  grid-area: panel;
  display: flex;
  flex-direction: column;
  gap: 0.75rem;
}

/* There are three layouts, and every window gets just one of them.

   Layout         Window                                   As the page scrolls, the toaster
   Side by side   wider than 6:5, from 560 pixels wide     stays in view, left of the panel
   Upright        3:4 or taller                            stays in view, above the panel
   Scrolling      any other                                goes out of view, above the panel
*/

/* Side by side. The toaster is as large as the window allows. On a small phone held sideways, the
   panel is as narrow as on an upright one. */
@media (aspect-ratio > 6 / 5) and (width >= 560px) {
  main {
    display: grid;
    grid-template:
      "stage header" auto
      "stage panel" 1fr / minmax(0, calc((100dvh - 2rem) * 1.25)) var(--panel-width);
    max-width: 100rem;
  }

  #toaster {
    position: sticky;
    top: 0.4rem;
  }

  @media (width <= 640px) {
    main {
      --panel-width: 19rem;
    }
  }

  @media (width > 640px) {
    main {
      --panel-width: 22.5rem;
      column-gap: 1.25rem;
      padding: 1rem;
    }
  }
}

/* Upright. There's room under the toaster for the map's legend or the replay's slider. */
@media (aspect-ratio <= 3 / 4) {
  html {
    scroll-padding-top: calc(min(80vw, 38.4rem) + 1rem);
  }

  main {
    display: flex;
    flex-direction: column;
    max-width: 49rem;
  }

  #toaster {
    position: sticky;
    top: 0.4rem;
    max-width: var(--widest-above-panel);
  }
}

/* Scrolling. A toaster that stayed in view would cover the panel. */
@media (3 / 4 < aspect-ratio <= 6 / 5), (aspect-ratio > 6 / 5) and (width < 560px) {
  main {
    display: grid;
    grid-template: "header" "stage" "panel" / minmax(0, 48rem);
    max-width: 100rem;
  }

  #toaster {
    justify-self: center;
    max-width: var(--widest-above-panel);
  }
}

/* On a large screen, everything is larger. */
@media (min-width: 1700px) and (min-height: 900px) {
  :root {
    font-size: 120%;
  }
}

/* The browser doesn't force its colors on a button that's pressed, so ours would show through. */
@media (forced-colors: active) {
  main > header > button[aria-pressed="true"] {
    border-color: ButtonText;
    background: Highlight;
    color: HighlightText;
  }
}
