.ticket {
  position: relative;
  padding: 1.6rem 1.25rem 1.1rem;
  border-radius: 3px;
  background: linear-gradient(170deg, #f8efdc, #ecdec2);
  color: #33261a;
  box-shadow: 0 0.6rem 1.6rem #0007;
  rotate: -1deg;
}

/* The pin that holds the ticket up. */
.ticket::before {
  content: "";
  position: absolute;
  inset: 0.5rem auto auto calc(50% - 0.35rem);
  width: 0.7rem;
  aspect-ratio: 1;
  border-radius: 50%;
  background: radial-gradient(circle at 35% 30%, #ffd9a8, #a95a1e);
  box-shadow: 0 2px 3px #0008;
}

h2 { margin: 0; font: 600 1.55rem/1.15 var(--font-heading); overflow-wrap: anywhere; outline: none; scroll-margin-top: 12rem }
.note { margin: 0.5rem 0 0.9rem; font: italic 1.05rem/1.35 var(--font-heading); color: #5b4730 }
ul { display: grid; gap: 0.5rem; margin: 0; padding: 0; list-style: none }
li { margin: 0 }
.ticket ul { padding-top: 0.9rem; border-top: 1px dashed #b49c72 }
.ticket li { display: flex; align-items: center; gap: 0.75rem }
.ticket small { display: block; color: #5b4730 }
.width { white-space: nowrap }
.swatch { flex: none; width: 2.75rem; height: 2.75rem; filter: drop-shadow(1px 2px 1.5px #0005) }

.stamp {
  width: fit-content;
  margin: 0.8rem 0 0 auto;
  padding: 0.1rem 0.6rem;
  border: 3px double;
  border-radius: 5px;
  color: #17654a;
  font-size: 0.85rem;
  font-weight: 700;
  letter-spacing: 0.06em;
  rotate: -4deg;
  animation: stamp 0.25s ease-in;
}

@keyframes stamp { from { scale: 2; opacity: 0 } }

.spool { display: grid; gap: 0.5rem }
.left { margin: 0; color: var(--muted-foreground) }
.left b { font: 600 1.6rem var(--font-heading); color: var(--foreground) }

.reel {
  padding-block: 0.3rem;
  border-inline: 0.45rem solid var(--wood);
  border-radius: 4px;
  background: linear-gradient(var(--wood-dark), #7a5329, var(--wood-dark)) center / 100% 0.7rem no-repeat;
}

.coil {
  height: 1.5rem;
  background:
    linear-gradient(#0005, #fff5 35%, transparent 55%, #0007),
    repeating-linear-gradient(94deg, var(--copper) 0 3px, #7c3d14 3px 4px);
  transition: width 0.3s;
}

.targets { gap: 0.1rem; font-size: 0.9rem; color: var(--muted-foreground) }
.missed { text-decoration: line-through; opacity: 0.7 }

/* On a phone the order is kept short, so that the hoop is in view under it. */
@media (max-width: 44rem) {
  .ticket { padding: 0.6rem 0.75rem; rotate: none }
  .ticket::before { content: none }
  h2 { font-size: 1.15rem }
  .note { margin: 0.1rem 0 0.35rem; font-size: 0.9rem; line-height: 1.2 }
  .ticket ul { grid-auto-flow: column; gap: 0.4rem; padding-top: 0.4rem; font-size: 0.75rem; line-height: 1.2 }
  .ticket li { gap: 0.3rem }
  .ticket small { font-size: inherit }
  .swatch { width: 1.5rem; height: 1.5rem }
  .stamp { position: absolute; inset: -0.3rem 0.3rem auto auto; margin: 0; background: #f8efdc; font-size: 0.65rem }

  /* A player's own title may be long enough to run under the stamp. */
  .own h2::before { content: ""; float: right; width: 7.5rem; height: 1rem }

  .spool { grid-template-columns: 1fr auto; gap: 0.1rem 0.75rem; align-items: center }
  .left { font-size: 0.8rem }
  .left b { font-size: 1.15rem }
  .reel { grid-column: 1; padding-block: 0.15rem }
  .coil { height: 0.8rem }
  .targets { grid-area: 1 / 2 / 3; font-size: 0.8rem }
}
