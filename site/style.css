@import "stet/look";

@palette { color: #9c3574; gray: warm }

:root {
  --font-heading: "Iowan Old Style", "Palatino Linotype", Palatino, Georgia, serif;
  --radius: 8px;

  --ink: #24151c;
  --hall: #2c1b23;
  --paper: #f8eed8;
  --faded: #6f5a52;
  --gold: #f4c453;
  --laden: #f7923a;

  --buy: #1f3f73;
  --sell: #f8eed8;
  --swap: #93306e;
}

body, main { background: var(--hall); color: var(--paper); }
h1, h2, h3, p { margin: 0; }

@media (prefers-reduced-motion: reduce) {
  *, *::before, *::after { animation: none !important; transition: none !important; }
}
