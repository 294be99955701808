.ribbon { padding: 0.5rem 1.5rem 0.2rem; border-top: 1px solid var(--border); background: var(--paper); user-select: none; }
.ribbon > * { position: relative; }
.ribbon > * > * { position: absolute; }

/* More rows get thinner, since a taller ribbon would resize the map in the middle of a drag. */
.runs { --pitch: calc(42px / var(--rows)); height: 47px; }

.run {
  top: calc(var(--pitch) * var(--row));
  height: calc(var(--pitch) * 13 / 14);
  overflow: hidden;
  border-radius: 2px;
  font: 700 min(10px, var(--pitch))/calc(var(--pitch) * 13 / 14) var(--font-sans);
  text-align: center;
  color: var(--blue);
  background: color-mix(in srgb, var(--blue) 20%, var(--paper));
  cursor: pointer;
}

.run:hover { color: white; background: var(--blue); }
.run.selected { z-index: 1; color: white; background: var(--ocher); }

.line { height: 2px; margin-top: 2px; background: var(--ink); }
.missing { top: -7px; height: 16px; min-width: 2px; background: var(--red); }

.stop { top: 1px; width: 9px; aspect-ratio: 1; translate: -50% -50%; border: 1.5px solid var(--ink); background: var(--paper); }
.village { border-radius: 50%; }
.junction { width: 7px; rotate: 45deg; }
.lost { border-color: var(--paper); outline: 1.5px solid var(--red); background: var(--red); }

.ticks { height: 1rem; margin-top: 8px; font: italic 0.75rem var(--font-heading); }
.ticks span { translate: -50%; white-space: nowrap; }

@media print { .ribbon { display: none; } }
