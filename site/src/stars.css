.stars { color: #ffffff30; white-space: nowrap }
.stars .earned { color: var(--gold) }
