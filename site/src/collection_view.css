section { display: grid; gap: 0.75rem }

header { display: flex; flex-wrap: wrap; align-items: center; gap: 0.5rem }

h2 { flex: 1; white-space: nowrap }

small { margin-inline-start: 0.2rem; color: var(--muted-foreground); font: 0.8rem var(--font-sans) }

p { margin: 0 }

.finds {
  display: grid;
  grid-template-columns: repeat(auto-fill, minmax(10.5rem, 1fr));
  gap: 0.5rem;
  margin: 0;
  padding: 0;
  list-style: none;
}

.finds:not(:has(li)) { display: none }

.finds li {
  position: relative;
  display: grid;
  gap: 0.15rem;
  justify-items: start;
  margin: 0;
  padding: 0.6rem 0.7rem;
  border: 1px solid var(--line);
  border-radius: 0.7rem;
  background: var(--night);
  font-size: 0.76rem;
}

.finds .playing { border-color: currentColor; box-shadow: 0 0 1rem -0.5rem currentColor }

.play {
  position: absolute;
  inset: 0.45rem 0.45rem auto auto;
  display: grid;
  place-content: center;
  width: 2rem;
  height: 2rem;
  border-radius: 50%;
  background: color-mix(in oklch, currentColor 16%, transparent);
  color: inherit;
}

.play:hover { background: color-mix(in oklch, currentColor 30%, transparent) }
.play :global(svg) { fill: currentColor }

h3 { color: inherit; font-size: 1.2rem }

.finds .link { min-height: 1.5rem; font-size: inherit }

path { fill: none; stroke: currentColor; stroke-width: 1.8; stroke-linecap: round; stroke-linejoin: round }

.missing { display: flex; flex-wrap: wrap; gap: 0.35rem }
.missing button { border: 1px dashed #4d4580; border-radius: 1rem; background: none; font-weight: 400 }
.missing button:hover, .missing [aria-pressed="true"] { border-color: var(--gold); color: var(--gold) }

.complete { color: var(--gold) }

.start-over { justify-self: end }

@media (forced-colors: active) {
  .play[aria-pressed="true"], .missing button[aria-pressed="true"] {
    border-color: Highlight;
    background: Highlight;
    color: HighlightText;
  }
}
