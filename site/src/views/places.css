.gap {
  fill: none;
  stroke: var(--red);
  stroke-width: calc(var(--dot) * 4.5px);
  stroke-linecap: round;
  stroke-linejoin: round;
}

.place { color: var(--ink); fill: currentColor; }
.lost { color: var(--red); }

.mark { fill: var(--paper); stroke: currentColor; stroke-width: 1.5; }
.lost .mark { fill: currentColor; }
.alarm { fill-opacity: 0.14; stroke: currentColor; }

.village text { font-size: 12.5px; font-weight: 700; }
.junction text { font-size: 11.5px; font-style: italic; }
.lost text { font-weight: 700; }

.name-north { translate: 0 -14px; text-anchor: middle; }
.name-east { translate: 15px 4px; }
.name-south { translate: 0 22px; text-anchor: middle; }
.name-west { translate: -13px 0; text-anchor: end; }
.name-north_east { translate: 3px -14px; }
.name-north_west { translate: -3px -14px; text-anchor: end; }
.name-south_east { translate: 3px 22px; }
.name-south_west { translate: -3px 22px; text-anchor: end; }
