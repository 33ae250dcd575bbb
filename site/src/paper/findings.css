.discovery { display: flex; flex-wrap: wrap; align-items: center; justify-content: center; gap: 0 12px }
.discovery > div { flex: 1 1 190px }
h3 { margin: 0; font: 1.9rem/1.05 var(--serif); outline: 0 }
h3 small { display: block; margin-bottom: 2px; font-size: 1.05rem; font-style: italic; color: var(--faded-ink) }
#feat { margin: 6px 0 10px; font-size: 0.85rem; line-height: 1.3; color: var(--faded-ink) }
#feat :global(.stars) { display: block; font-size: 1.4rem }

.portrait { margin: 0; font: 1.05rem/1.3 var(--serif) }
