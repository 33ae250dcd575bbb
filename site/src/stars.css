.stars { white-space: nowrap; letter-spacing: 1px; color: var(--faded-ink) }
.won { color: #c9830a }
