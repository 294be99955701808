.heading { display: flex; align-items: baseline; justify-content: space-between; }

svg { display: block; width: calc(100% - 6px); margin: 0 3px; overflow: visible; }
.bar { fill: var(--blue); opacity: 0.3; cursor: pointer; }
.bar:hover { opacity: 0.6; }
.bar.current { opacity: 1; }
.too-many { fill: #857d6c; }
line { stroke: var(--ink); stroke-width: 0.7; stroke-dasharray: 3 2; pointer-events: none; }
text { font-size: 10.5px; font-style: italic; text-anchor: end; fill: var(--ink); pointer-events: none; }

input { display: block; width: 100%; min-height: 0; height: 1.4rem; margin: 0; }

.choices { display: grid; grid-template-columns: 4fr 3fr; gap: 0.75rem; }
label { gap: 0.15rem; font-size: 0.75rem; font-weight: 400; color: var(--muted-foreground); }
select { width: 100%; color: var(--foreground); }
