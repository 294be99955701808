.gap {
  fill: none;
  stroke: var(--red);
  stroke-width: calc(var(--dot) * 4.5px);
  stroke-linecap: round;
  stroke-linejoin: round;
}

.place { color: var(--ink); fill: currentColor; }
.lost { color: var(--red); }

.mark { fill: var(--paper); stroke: currentColor; stroke-width: 1.5; }
.lost .mark { fill: currentColor; }
.alarm { fill-opacity: 0.14; stroke: currentColor; }

.village text { font-size: 12.5px; font-weight: 700; }
.junction text { font-size: 11.5px; font-style: italic; }
.lost text { font-weight: 700; }

text { translate: var(--on-screen); text-anchor: var(--anchor-on-screen); }
@media print { text { translate: var(--in-print); text-anchor: var(--anchor-in-print); } }
