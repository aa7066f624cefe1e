.map {
  width: 100%;
  border-radius: 0.7rem;
  background: var(--night);
  box-shadow: 0 0 0 1px var(--line);
  cursor: crosshair;
  user-select: none;

  /* The map fills much of a phone, so a swipe up or down has to scroll past it. */
  touch-action: pan-y pinch-zoom;
}

.grid { stroke: #221d40 }

text { fill: #9a92c4; font: italic 15px var(--font-heading) }

.hinted { fill: var(--gold); fill-opacity: 0.12; stroke: var(--gold); stroke-dasharray: 4 3 }
.settled { fill: currentColor }
.stumbled { fill: #7d779e }

.sight { fill: none; stroke: white; stroke-width: 2; pointer-events: none }
.sight line { stroke-dasharray: 0.1 7; stroke-linecap: round; stroke-opacity: 0.5 }
