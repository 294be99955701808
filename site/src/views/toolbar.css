.tools { display: flex; align-items: center; gap: 0.3rem; margin-inline-start: auto; }

/* An icon button keeps its words for screen readers. */
.icon { position: relative; }
.icon .words { position: absolute; width: 1px; overflow: hidden; clip-path: inset(50%); }

@media (max-width: 26rem) {
  .tools > button:not(.icon) :global(svg) { display: none; }
}
