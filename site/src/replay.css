.replay {
  display: flex;
  gap: 0.6rem;
  align-items: center;
  padding: 0.15rem 0.7rem;
  border-radius: var(--radius);
  background: var(--tile);
}

.replay label,
.position {
  font-weight: 700;
  font-variant-numeric: tabular-nums;
}

/* The first scorch is marked above the slider and par below it, so that the two never collide. */
.track {
  display: grid;
  flex: 1;
  grid-template: "scorch" 1rem "slider" 2rem "par" 1rem / minmax(0, 1fr);
}

.track input {
  z-index: 1;
  grid-area: slider;
  width: 100%;
  height: 100%;
  margin: 0;
  scroll-margin-block: 1.5rem;
  touch-action: pan-y;
}

/* The thumb's middle stops half a thumb short of each end. */
.scorch,
.par {
  position: relative;
  margin-inline: 8px;
}

.scorch {
  grid-area: scorch;
  color: #7a3208;
}

.par {
  grid-area: par;
  color: #24622b;
}

.mark {
  position: absolute;
  font-size: 0.8rem;
  font-weight: 700;
  line-height: 1rem;
  white-space: nowrap;
}

.tick {
  position: absolute;
  width: 3px;
  height: 1rem;
  background: currentcolor;
  translate: -50% 1rem;
}

.par .tick {
  translate: -50% -1rem;
}
