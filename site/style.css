@import "stet/look";

@palette { color: #1f5673; gray: warm }

:root {
  --ink: #1d1b18;
  --paper: #fdfbf4;
  --sea: #edf0ea;
  --dot: 26px;
}
