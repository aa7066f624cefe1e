.stair {
  position: absolute;
  inset: 0;
  width: 100%;
  height: 100%;
  user-select: none;

  /* The tower has no foot, and fades into the night. */
  mask-image: linear-gradient(black 82%, transparent);
}

polygon {
  fill: currentColor;
  stroke: currentColor;
  stroke-linejoin: round;
}

text {
  fill: rgb(16 12 36 / 0.62);
  font: italic 21px var(--font-heading);
  text-anchor: middle;
  dominant-baseline: central;
  text-rendering: geometricPrecision;
}

/* A phone shows the picture at about a third of its size. */
@media (max-width: 56rem), (max-height: 32rem) {
  text { fill: rgb(16 12 36); font-size: 44px }
}

polyline {
  fill: none;
  stroke: currentColor;
  stroke-width: 2.5;
  stroke-opacity: 0.6;
  stroke-linecap: round;
  stroke-linejoin: round;
}

/* A ball is ivory until it's known to have a gait. */
.ball:not(.gait) { color: oklch(96% 0.02 90) }

.shadow { fill: rgb(16 12 36 / 0.3) }
.halo { fill: currentColor; fill-opacity: 0.14 }
.body { fill: currentColor; stroke: rgb(16 12 36 / 0.5) }
.faint { fill-opacity: 0.55 }
.faint polyline { stroke-width: 1.5; stroke-opacity: 0.2 }
.faint .halo { display: none }
