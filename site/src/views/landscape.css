svg { position: absolute; }

path {
  fill: none;
  stroke: var(--ink);
  stroke-width: calc(var(--dot) * var(--weight) * 1px);
  stroke-linecap: round;
  stroke-linejoin: round;
}

.ink-far_water { --weight: 0.35; stroke-opacity: 0.4; }
.ink-near_water { --weight: 0.4; stroke-opacity: 0.7; }
.ink-shore { --weight: 1; fill: var(--paper); }
.ink-contour { --weight: 0.35; stroke-opacity: 0.45; }
.ink-index_contour { --weight: 0.6; stroke-opacity: 0.35; }
.ink-cliff, .ink-reed { --weight: 0.5; }
.ink-tree { --weight: 0.45; fill: var(--paper); }
.ink-river { --weight: 0.9; }
.ink-lane_edge { --weight: 2.3; stroke-opacity: 0.8; }
.ink-lane { --weight: 1.4; stroke: var(--paper); }
.ink-side_path { --weight: 1.1; stroke-dasharray: 0 calc(var(--dot) * 2.8px); }
.ink-house { stroke-width: 42; stroke-linecap: butt; }

text { fill: #4a463f; text-anchor: middle; }
.lettering-sea { font-size: 15px; font-style: italic; letter-spacing: 11px; }
.lettering-water { font-size: 11.5px; font-style: italic; letter-spacing: 1.6px; }
.lettering-land { font-size: 10px; font-style: italic; }
.lettering-hill { font-size: 8.5px; letter-spacing: 1.3px; text-transform: uppercase; }

.trail-bed { --weight: 4.5; stroke: var(--paper); }
.trail { --weight: 2; stroke-dasharray: calc(var(--dot) * 4px) calc(var(--dot) * 3.5px); }
