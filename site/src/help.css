p { color: var(--ink) }
.example { display: flex; flex-wrap: wrap; align-items: center; gap: 6px }
.example p { flex: 1 1 240px; margin: 0 0 0 8px; font-size: 0.92rem }
.tile { width: 60px; height: 60px; border: 1px solid #8d7c62; border-radius: 4px; background: #dfe9c6 }
