.margins { fill: var(--ink); font-size: 280px; text-anchor: middle; }

.border { fill: none; stroke: var(--ink); stroke-width: 200; }
.border-bars { fill: none; stroke: var(--paper); stroke-width: 56; stroke-dasharray: 1000; }

.plate { fill: var(--paper); stroke: var(--ink); stroke-width: 16; }
.solid { fill: var(--ink); }
.title { font-size: 540px; letter-spacing: 60px; }
.subtitle { font-size: 370px; font-style: italic; }
