.tip { margin: 0; text-align: center; font: italic 1.05rem var(--serif); color: var(--faded-ink); text-wrap: balance }

.joins { display: grid; grid-template-columns: repeat(auto-fill, minmax(165px, 1fr)); gap: 4px 10px; margin: 0; padding: 0; list-style: none; outline: 0 }
.joins li { display: flex; align-items: center; gap: 4px; min-height: 30px; margin: 0 }
.bead { display: grid; place-items: center; flex: none; width: 22px; height: 22px; border-radius: 50%; font-size: 0.78rem; font-weight: 700; color: white; background: var(--thread) }
.ends { display: grid; flex: 1; margin-left: 2px; font-size: 0.82rem; line-height: 1.15; white-space: nowrap }
.toggle { padding-inline: 8px; border: 1px solid #8d7c62; background: none }
.toggle[aria-pressed="true"] { border-color: var(--thread); color: white; background: var(--thread) }
