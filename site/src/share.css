.share { width: min(32rem, 100% - 1.5rem) }
p { overflow-wrap: anywhere }
textarea { max-height: 9rem; word-break: break-all; resize: none }
.notice { min-height: 1.5em; margin: 0.5rem 0 0; color: var(--muted-foreground) }
