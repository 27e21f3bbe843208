@import "stet/look";

@palette { color: #e39a5c }

:root {
  --font-heading: "Iowan Old Style", "Palatino Linotype", Palatino, Georgia, serif;
  --radius: 10px;

  --bench: #14222b;
  --cloth: #0a141a;
  --wood: #b98a55;
  --wood-dark: #5d3d1e;
  --copper: #e58a48;
  --gold: #ffce5c;
  --chalk: #b9d8ff;
  --leak: #ff8573;
  --pass: #7fdcbb;
  --block: #8fa3b0;
}

body {
  min-height: 100dvh;
  background: radial-gradient(90rem 50rem at 50% 38%, #20394a, var(--bench) 62%, #0e181f) fixed var(--bench);
}

dialog { background: var(--bench) }
dialog h2 { font: 600 1.55rem var(--font-heading); overflow-wrap: anywhere }

@media (prefers-reduced-motion: reduce) {
  *, ::before, ::after { animation: none !important; transition: none !important }
}
