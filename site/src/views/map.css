.around-map { display: contents; }
.map { container-type: size; }
.map :global(.zoomable-frame) { background: var(--desk); border: 0; border-radius: 0; }
.map :global(button) { border: 1px solid var(--border); background: var(--paper); }
.map :global(button:is(:disabled, [aria-disabled="true"])) { opacity: 1; color: #b5afa2; }

.sheet {
  --dot: calc(var(--shrink) * var(--unzoomed-dot, 29));
  position: relative;
  width: min(100cqw - 24px, (100cqh - 24px) * 27 / 19);
  margin: 12px;
  user-select: none;
}

@container (max-width: 720px) or (max-height: 500px) { .sheet { --unzoomed-dot: 36; } }
@container (min-width: 1250px) and (min-height: 850px) { .sheet { --unzoomed-dot: 24; } }

/* A phone has no room for every arrow until it's zoomed in. */
@container (max-width: 480px) {
  .sheet { --unzoomed-dot: 44; }
  .whole .labels:not(.selected) :global(.arrow) { display: none; }
}

svg { display: block; width: 100%; }
.land { background: var(--sea); box-shadow: 0 1px 8px #0003; }

#tracing { position: absolute; inset: 0; overflow: visible; color: var(--blue); will-change: opacity; touch-action: none; }
.markings { pointer-events: none; }

.frames { cursor: grab; }
.frames.carrying { cursor: grabbing; }
.frames.held-fast { cursor: pointer; }
.frames :global(.frame) { outline: none; }
.hovered, .frames :global(:focus-visible:not(.selected)) { --tint: 0.13; --edge: 1.8px; }
.selected { --tint: 0.13; --edge: 2.4px; color: var(--ocher); }

.turn-handle { fill: currentColor; cursor: pointer; }
.turn-handle path { fill: none; stroke: white; stroke-width: 1.8; stroke-linecap: round; }

@media print {
  .map { page: wide; height: 180mm; print-color-adjust: exact; }
  .map :global(.zoomable-frame) { background: none; }
  .map :global(button) { display: none; }
}
