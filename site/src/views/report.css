.verdict { display: flex; align-items: center; gap: 0.45rem; }
h2.verdict { font-size: 1.3rem; }
.ready { color: var(--green); }

.figures { display: grid; grid-template-columns: repeat(3, 1fr); gap: 0.4rem 1.3rem; margin: 0; }
dt { font-size: 0.75rem; font-weight: 400; color: var(--muted-foreground); }
dd { position: relative; margin: 0; font: 700 1.15rem var(--font-heading); white-space: nowrap; }
.bad dd { color: var(--red); }

dd::before { position: absolute; left: -1.15rem; font-weight: 400; color: var(--muted-foreground); }
.plus dd::before { content: "+"; }
.equals dd::before { content: "="; }

.faults { display: block; margin: 0 -0.4rem; padding: 0; list-style: none; }
.faults li { margin: 0; }

.faults button {
  display: flex;
  align-items: baseline;
  justify-content: space-between;
  gap: 0.75rem;
  width: 100%;
  padding: 0.2rem 0.4rem;
  cursor: zoom-in;
}

.faults .overhang { cursor: pointer; }
.faults button:hover { background: var(--muted); }
.faults strong { color: var(--red); white-space: nowrap; }
.faults span { font-size: 0.8rem; color: var(--muted-foreground); text-align: end; }
