.outline {
  fill: currentColor;
  fill-opacity: var(--tint, 0.06);
  stroke: currentColor;
  stroke-width: calc(var(--dot) * var(--edge, 1.1px));
}

.strip { fill: currentColor; fill-opacity: 0.3; }

rect, path { fill: currentColor; }
.folios line { stroke: white; stroke-opacity: 0.5; }

text {
  font: 700 10px var(--font-sans);
  fill: white;
  text-anchor: middle;
  dominant-baseline: central;
}

.arrow path { fill: white; stroke: currentColor; stroke-linejoin: round; }
.arrow text { fill: currentColor; font-size: 9.5px; }
.over-gap { color: var(--red); }
.over-gap path { stroke-dasharray: 2.5 1.5; }

.pin circle { fill: currentColor; }
.pin :global(svg) { color: white; fill: white; }
.spare rect { fill: white; stroke: currentColor; }
.spare text { fill: currentColor; }

/* Chromium paints nothing in a group that isn't displayed, but still reports it as visible. */
@media print { .tags { display: none; visibility: hidden; } }
