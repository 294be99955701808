.planner {
  display: grid;
  grid-template: auto minmax(0, 1fr) / minmax(0, 1fr) 21rem;
  height: 100dvh;
  background: var(--paper);
}

header {
  grid-column: 1 / -1;
  display: flex;
  flex-wrap: wrap;
  align-items: center;
  gap: 0.5rem 1.5rem;
  padding: 0.5rem 1rem;
  border-bottom: 1px solid var(--ink);
}

h1 { margin: 0; font-size: 1.35rem; }
h1 span { font-style: italic; font-weight: 400; }

main { position: relative; display: grid; grid-template: minmax(0, 1fr) auto / minmax(0, 1fr); background: var(--desk); }
.panel { height: 100%; margin: 0; padding: 0; overflow-y: auto; }
.working { position: absolute; inset: 1.5rem 0 auto; display: flex; justify-content: center; pointer-events: none; }

.working p {
  display: flex;
  align-items: center;
  gap: 0.5rem;
  margin: 0;
  padding: 0.5rem 1rem;
  border-radius: var(--radius);
  background: var(--paper);
  box-shadow: 0 1px 8px #0005;
}

aside { overflow-y: auto; border-left: 1px solid var(--border); }

aside :global(section) {
  display: grid;
  gap: 0.5rem;
  padding: 0.8rem 1rem;
}

aside :global(section + section) { border-top: 1px solid var(--border); }
aside :global(h2) { margin: 0; font: 700 1.05rem var(--font-heading); }
aside :global(p) { margin: 0; font-size: 0.8rem; }

@media screen and (max-width: 54rem) {
  .planner { display: block; height: auto; }
  header { justify-content: space-between; gap: 0.25rem 1rem; }
  .panel { height: auto; }
  .panel :global(.map) { height: min(90vw, 80dvh); }

  /* The selected spread's buttons go straight under the map. */
  aside { display: grid; grid-template-columns: repeat(auto-fit, minmax(19rem, 1fr)); align-items: start; border: 0; }
  aside :global(.selection) { order: -1; }
  aside :global(section) { border-top: 1px solid var(--border); }
}

@media print {
  .planner, main, .panel { display: block; height: auto; overflow: visible; background: none; }
  header, aside, .working { display: none; }
}
