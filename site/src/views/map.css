.map { container-type: size; }
.map :global(.zoomable-frame) { background: var(--desk); border: 0; border-radius: 0; }

.sheet {
  --dot: calc(var(--shrink) * 29);
  position: relative;
  width: min(100cqw - 24px, (100cqh - 24px) * 27 / 19);
  margin: 12px;
  user-select: none;
}

svg { display: block; width: 100%; }
.land { background: var(--sea); box-shadow: 0 1px 8px #0003; }

#tracing { position: absolute; inset: 0; overflow: visible; color: var(--blue); will-change: opacity; touch-action: none; }
.markings { pointer-events: none; }

.frames { cursor: grab; }
.frames.carrying { cursor: grabbing; }
.frames :global(.frame) { outline: none; }
.hovered { --tint: 0.13; --edge: 1.8px; }
.selected { --tint: 0.13; --edge: 2.4px; color: var(--ocher); }

@media print {
  .map { page: wide; height: 180mm; print-color-adjust: exact; }
  .map :global(.zoomable-frame) { background: none; }
  .map :global(button) { display: none; }
}
