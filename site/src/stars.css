.stars { white-space: nowrap; letter-spacing: 1px; color: #8d7c6250 }
.won { color: #c9830a }
