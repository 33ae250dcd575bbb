#copied { margin: 0 0 8px; min-height: 2.7em; font-size: 0.9rem; line-height: 1.35; color: var(--ink) }
textarea { width: 100%; font-size: 0.85rem; word-break: break-all; resize: none }
