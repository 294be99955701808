/* --length is a spread's long side, and --dot-mm is how much of its paper a pixel stands for. */
.proof {
  --dot: calc(var(--scale) * var(--dot-mm));
  position: relative;
  color: var(--blue);
  background: var(--sea);
  box-shadow: 0 0 0 1px #0003, 1px 2px 0 1px var(--paper), 2px 4px 10px #0005;
}

.upright { --across: to right; width: var(--length); }
.sideways { --across: to bottom; width: calc(var(--length) * 148 / 210); }
.proof > svg { display: block; width: 100%; height: auto; }
.proof .swallowed { fill: #4a4031; opacity: 0.38; }
.placed { translate: var(--on-screen); }

/* The pages curve down into the binding. */
.proof::after {
  content: "";
  position: absolute;
  inset: 0;
  pointer-events: none;
  background: linear-gradient(var(--across), #0000 38%, #2b20101f 47%, #2b201090 50%, #2b20101f 53%, #0000 62%);
}

.folio rect { fill: var(--paper); fill-opacity: 0.4; }
.folio text { font-size: 12.5px; font-weight: 700; fill: var(--ink); text-anchor: middle; dominant-baseline: central; }

.selection { --length: 11rem; --dot-mm: 0.9; grid-template-columns: 11rem 1fr; }
.selection .proof { place-self: start center; }
.details { display: grid; gap: 0.35rem; align-content: start; padding-inline-start: 0.5rem; }
.selection .worth { grid-column: 1 / -1; font-weight: 600; }
.selection .hint { grid-column: 1 / -1; font: italic 0.95rem/1.35 var(--font-heading); }

.proofs {
  --length: 100%;
  --dot-mm: calc(var(--screen-dot-microns) / 1000);
  display: grid;
  grid-template-columns: repeat(auto-fill, minmax(min(22rem, 100%), 1fr));
  gap: 2rem 2.5rem;
  padding: 1.25rem 2rem 2.5rem;
}

header { grid-column: 1 / -1; display: flex; align-items: center; justify-content: space-between; gap: 1rem; }
header p { margin: 0; }
figure { display: block; align-self: center; margin: 0; text-align: center; }
figure button { display: grid; grid-template-columns: 100%; justify-items: center; width: 100%; background: none; }
figure.selected .proof { outline: 3px solid var(--ocher); outline-offset: 4px; }
figcaption h2 { margin: 0.9rem 0 0; font: 700 1.05rem var(--font-heading); color: var(--ink); }
figcaption small { font-weight: 400; }
figcaption .contents { margin: 0; color: #4a463f; }
.tags { display: flex; justify-content: center; gap: 0.4rem; margin: 0; }
.tags .badge { margin-top: 0.3rem; background: var(--paper); color: var(--blue); }

@media print {
  .proofs {
    --length: 210mm;
    --dot-mm: calc(var(--print-dot-microns) / 1000);
    display: block;
    padding: 0;
    print-color-adjust: exact;
  }

  .placed { translate: var(--in-print); }
  header, .tags { display: none; }

  /* The padding keeps a proof's outline off the sheet before. */
  figure { padding-top: 1mm; break-inside: avoid; }
  figure + figure { break-before: page; }
  .proofs figure .proof { box-shadow: none; outline: 0.2mm solid var(--ink); outline-offset: 0; }
  .leaf-upright { page: wide; }
  .leaf-sideways { page: tall; }
}
