@import "stet/look";

@palette { color: #e39a5c }

:root {
  --font-heading: "Iowan Old Style", "Palatino Linotype", Palatino, Georgia, serif;
  --radius: 10px;

  --bench: #14222b;
  --cloth: #0a141a;
  --wood: #b98a55;
  --wood-dark: #5d3d1e;
  --copper: #e58a48;
  --gold: #ffce5c;
  --chalk: #b9d8ff;
  --leak: #ff8573;
  --pass: #7fdcbb;
  --block: #8fa3b0;
}

body {
  min-height: 100dvh;
  background: radial-gradient(90rem 50rem at 50% 38%, #20394a, var(--bench) 62%, #0e181f) fixed var(--bench);
}

.workshop { max-width: 84rem; margin-inline: auto; padding: 0.75rem 1.5rem; background: none }
.workshop > header { display: flex; flex-wrap: wrap; align-items: center; justify-content: space-between; gap: 0.5rem 1.5rem; margin-bottom: 0.5rem }
h1 { margin: 0; font-size: 1.5rem; font-weight: 500 }

main {
  display: grid;
  grid-template-columns: minmax(14rem, 17rem) minmax(0, 1fr) 17rem;
  gap: 1.5rem;
  align-items: start;
}

.brief { display: grid; gap: 1.75rem; padding-top: 1.5rem }

.sorting { display: grid; grid-template-columns: minmax(0, 1fr); gap: 0.75rem; padding-top: 0.5rem }

/* The hoop takes whatever height the header and the controls leave. */
.work { --controls: 12.5rem }
.work.stacked { --controls: 15.25rem }
.work .hoop { max-width: max(100dvh - var(--controls), 22rem); margin-inline: auto }

@media (prefers-reduced-motion: reduce) {
  *, ::before, ::after { animation: none !important; transition: none !important }
}
