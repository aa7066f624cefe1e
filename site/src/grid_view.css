/* A long piece scrolls sideways, under the names of its parts. There's always room for the
   scrollbar, so that nothing moves from under a click when the length changes. */
.score { overflow-x: scroll; scrollbar-color: #6a62a0 transparent; scroll-padding-inline: 6.25rem 0.25rem }

table { width: max-content; margin: 0; border-collapse: separate; border-spacing: 0 }

tr:hover { background: none }

th, td { height: auto; padding: 2px; border: 0; color: inherit; font-weight: 400; text-align: center }

thead th { min-width: 40px; color: var(--muted-foreground); font-size: 0.8rem }

th[aria-current="true"] { border-radius: 0.4rem 0.4rem 0 0; background: var(--gold); color: var(--night) }
.current { background: color-mix(in oklch, var(--gold) 30%, transparent) }

th:first-child {
  position: sticky;
  left: 0;
  z-index: 1;
  width: 6rem;
  background: var(--night);
  text-align: start;
  white-space: nowrap;
}

small { color: var(--foreground); font-size: inherit }

.cell {
  display: block;
  width: 36px;
  height: 36px;
  min-height: 0;
  border: 1px solid #6a62a0;
  border-radius: 0.4rem;
  color: inherit;
}

button.cell:hover { border-color: white }
.cell:focus-visible { outline: 2px solid white; outline-offset: 0 }

.plays { border-color: currentColor; background: color-mix(in oklch, currentColor var(--fill), transparent) }

.soft { --fill: 45% }
.medium { --fill: 70% }
.loud { --fill: 100% }

/* Forced colors leave out any background that isn't one of the system's own. */
@media (forced-colors: active) {
  th[aria-current="true"] { forced-color-adjust: none; background: Highlight; color: HighlightText }
  .current { background: Highlight }

  .cell { border-color: CanvasText; background: Canvas }
  .plays { background: CanvasText }

  button.cell:hover { border-color: Highlight }
  .cell:focus-visible { outline-color: CanvasText; outline-offset: 1px }
}
