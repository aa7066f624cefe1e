.axes { display: grid; grid-template-columns: auto minmax(0, 1fr); gap: 0.15rem }

.axis { color: var(--muted-foreground); font: italic 1rem / 1 var(--font-heading) }
.lift { align-self: start; margin-top: 0.5rem; writing-mode: vertical-rl; rotate: 180deg }
.push { grid-column: 2; justify-self: end; margin-right: 0.5rem }

.map {
  width: 100%;
  border-radius: 0.7rem;
  background: var(--night);
  box-shadow: 0 0 0 1px var(--line);
  cursor: crosshair;
  user-select: none;

  /* The map fills much of a phone, so a swipe up or down has to scroll past it. */
  touch-action: pan-y pinch-zoom;
}

.grid { stroke: #221d40 }

.hinted { fill: var(--gold); fill-opacity: 0.12; stroke: var(--gold); stroke-dasharray: 4 3 }
.settled { fill: currentColor }
.stumbled { fill: #7d779e }

.sight { fill: none; stroke: white; stroke-width: 2; pointer-events: none }
.sight line { stroke-dasharray: 0.1 7; stroke-linecap: round; stroke-opacity: 0.5 }
