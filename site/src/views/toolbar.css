.tools, .icons { display: flex; align-items: center; gap: 0.3rem; }

/* On a phone the icon buttons go on to a second row, together. */
.tools { flex-wrap: wrap; justify-content: end; margin-inline-start: auto; }

/* An icon button keeps its words for screen readers. */
.icon { position: relative; }
.icon .words { position: absolute; width: 1px; overflow: hidden; clip-path: inset(50%); }

@media (max-width: 26rem) {
  .tools > button { padding-inline: 0.55rem; }
  .tools > button :global(svg) { display: none; }
}
