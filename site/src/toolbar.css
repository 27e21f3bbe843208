.toolbar { display: flex; justify-content: center; gap: 0.15rem; margin-top: 0.4rem }

.tool {
  flex-direction: column;
  gap: 0.15rem;
  min-width: 3.25rem;
  height: auto;
  padding: 0.4rem 0.4rem 0.3rem;
  font-size: 0.8rem;
}

.tool :global(svg) { width: 1.15rem; height: 1.15rem }
.tool:disabled { background: none; border-color: transparent; opacity: 0.5 }

.shake { align-self: center; min-width: 8rem; height: 3rem; margin-inline-start: 0.75rem; font-size: 1.1rem }
.shake.ready { animation: nudge 2.2s ease-in-out infinite }

@keyframes nudge {
  0%, 24%, 100% { rotate: 0deg }
  4%, 12%, 20% { rotate: -3deg }
  8%, 16% { rotate: 3deg }
}

/* The tools keep to one row, however narrow the bench is. */
@container (width < 31rem) {
  .toolbar { gap: 0 }
  .tool { flex: auto; min-width: 0; padding-inline: 0; font-size: 0.72rem }
  .shake { flex: none; flex-direction: column; gap: 0; min-width: 4.5rem; margin: 0; padding: 0; font-size: 0.9rem }
}
