@import "stet/look";

@palette { color: #1f5673; gray: warm }

:root {
  --ink: #1d1b18;
  --paper: #fdfbf4;
  --sea: #f3f2e9;
  --red: #cc1f1a;
  --blue: #1f5f8b;
  --ocher: #9a6700;
  --green: #2c6e3f;
  --desk: #ddd7c8;
  --font-heading: "Iowan Old Style", "Palatino Linotype", Palatino, Georgia, "Liberation Serif", serif;
}

/* Lengths on a map are meters, and its --dot is the length that looks about a pixel long. */
.pixels { scale: var(--dot); }

h2, svg { font-family: var(--font-heading); }
.haloed { paint-order: stroke; stroke: var(--paper); stroke-width: 3; stroke-linejoin: round; }

@page wide { size: landscape; margin: 12mm; }
@page tall { size: portrait; margin: 12mm; }
