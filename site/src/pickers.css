/* The orders hang in a row, like beads on a wire. */
nav {
  display: flex;
  background: linear-gradient(var(--copper), var(--copper)) 0 1.2rem / 100% 1.5px no-repeat;
}

button { display: grid; justify-items: center; width: 2.9rem; padding: 0.25rem 0 0; border-radius: 0.5rem }

.bead {
  display: grid;
  place-items: center;
  width: 2rem;
  aspect-ratio: 1;
  border: 1.5px solid var(--glass);
  border-radius: 50%;
  background: var(--bench);
  font-size: 0.9rem;
  font-weight: 600;
}

.filled .bead {
  background: radial-gradient(circle at 35% 28%, #fffc, transparent 55%) var(--glass);
  color: #10161a;
}

.rating { margin-top: 0.2rem; font-size: 0.65rem; line-height: 1 }
button:not(.filled) .rating { visibility: hidden }

[aria-current="true"] .bead { outline: 2px solid #fff; outline-offset: 2px }

.sieve-tabs { justify-content: center; width: fit-content; margin-inline: auto }
.sieve-panel { margin: 0; padding: 0.25rem 0 0 }
.tick { display: inline-flex; color: var(--pass) }
