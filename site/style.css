@import "stet/look";

@palette { color: #1f5673; gray: warm }

:root {
  --ink: #1d1b18;
  --paper: #fdfbf4;
  --sea: #edf0ea;
  --red: #cc1f1a;
  --dot: 26;
  --font-heading: "Iowan Old Style", "Palatino Linotype", Palatino, Georgia, "Liberation Serif", serif;
}

/* Lengths on a map are meters, and its --dot is the length that looks about a pixel long. */
.pixels { scale: var(--dot); }

svg text { font-family: var(--font-heading); }
.haloed { paint-order: stroke; stroke: var(--paper); stroke-width: 3; stroke-linejoin: round; }
