/* Lengths in the map are meters. --dot is the length that looks about a pixel long. */
path {
  fill: none;
  stroke: var(--ink);
  stroke-width: calc(var(--dot) * var(--weight));
  stroke-linecap: round;
  stroke-linejoin: round;
}

.ink-far_water { --weight: 0.35; stroke-opacity: 0.4; }
.ink-near_water { --weight: 0.4; stroke-opacity: 0.7; }
.ink-shore { --weight: 1; fill: var(--paper); }
.ink-contour { --weight: 0.35; stroke-opacity: 0.45; }
.ink-index_contour { --weight: 0.6; stroke-opacity: 0.35; }
.ink-river { --weight: 0.9; }

.trail-bed { --weight: 4.5; stroke: var(--paper); }
.trail { --weight: 2; stroke-dasharray: calc(var(--dot) * 4) calc(var(--dot) * 3.5); }
