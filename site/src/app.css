main {
  display: grid;
  grid-template-columns: minmax(0, 1fr) clamp(22rem, 34vw, 32rem);
  align-items: start;
  background: var(--night);
}

/* The stair stays in view while the rest scrolls. */
.stage {
  position: sticky;
  top: 0;
  display: grid;
  grid-template: minmax(0, 1fr) auto / minmax(0, 1fr);
  height: 100dvh;
  background: radial-gradient(ellipse 70% 60% at 50% 42%, #241d4a, var(--night));
}

.stage > header {
  z-index: 1;
  grid-area: 1 / 1;
  align-self: start;
  display: flex;
  flex-wrap: wrap;
  align-items: center;
  justify-content: space-between;
  gap: 0.25rem 1rem;
  padding: 1.25rem 1.5rem;
}

h1 { margin: 0; font-size: 1.7rem; font-style: italic; font-weight: 400 }

.tools { display: flex; align-items: center; gap: 0.25rem }

.scene { position: relative; grid-area: 1 / 1; margin: 1.5rem 0.5rem 0 }

.desk {
  display: grid;
  grid-template-columns: minmax(0, 1fr);
  align-content: start;
  gap: 1.75rem;
  min-height: 100dvh;
  padding: 1.4rem 1.5rem;
  border-inline-start: 1px solid var(--line);
  background: var(--dusk);
}

@media (max-width: 62rem) {
  .stage > header { padding: 0.6rem 1rem }
  h1 { font-size: 1.15rem }
  .desk { padding: 1rem }
}

@media (max-width: 40rem), (max-width: 56rem) and (orientation: portrait) {
  main { display: block }
  .stage { z-index: 2; height: 48svh; border-bottom: 1px solid var(--line) }
  .stage > header { flex-wrap: nowrap }
  h1 { font-size: 1rem; line-height: 1.05 }
  .tools { gap: 0 }
  .scene { margin-top: 0.5rem }
  .desk { min-height: 0; border: 0 }
}
