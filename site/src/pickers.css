/* The orders hang in a row, like beads on a wire. */
nav {
  display: flex;
  width: min(29rem, 100%);
  background: linear-gradient(var(--copper), var(--copper)) 0 calc(0.2rem + min(1rem, 4vw)) / 100% 1.5px no-repeat;
}

button { display: grid; justify-items: center; justify-content: center; flex: 1; min-width: 0; padding: 0.25rem 0 0; border-radius: 0.5rem }

.bead {
  display: grid;
  place-items: center;
  width: min(2rem, 8vw);
  aspect-ratio: 1;
  border: 1.5px solid var(--glass);
  border-radius: 50%;
  background: var(--bench);
  font-size: 0.9rem;
  font-weight: 600;
}

.filled .bead {
  background: radial-gradient(circle at 35% 28%, #fffc, transparent 55%) var(--glass);
  color: #10161a;
}

.rating { margin-top: 0.2rem; font-size: 0.65rem; line-height: 1 }
button:not(.filled) .rating { visibility: hidden }

[aria-current="true"] .bead { outline: 2px solid #fff; outline-offset: 2px }

.sieve-tabs { justify-content: center; width: fit-content; margin-inline: auto }
.sieve-panel { margin: 0; padding: 0.25rem 0 0 }
.tick { display: inline-flex; color: var(--pass) }
