.tip { margin: 0; text-align: center; font: italic 1.05rem var(--serif); color: var(--faded-ink); text-wrap: balance }

/* The rows are all as tall, so that with large text a gap is as tall as the join that left it. */
.joins { --join-width: 10.3125rem; display: grid; grid-template-columns: repeat(auto-fill, minmax(min(var(--join-width), 100%), 1fr)); grid-auto-rows: 1fr; gap: 4px 10px; margin: 0; padding: 0; list-style: none; outline: 0 }
.joins li { display: flex; flex-wrap: wrap; align-items: center; gap: 4px; min-height: 30px; margin: 0 }
.bead { display: grid; place-items: center; flex: none; width: 22px; height: 22px; border-radius: 50%; font-size: 0.78rem; font-weight: 700; line-height: 1; color: white; background: var(--thread) }
.ends { display: grid; flex: 1; margin-left: 2px; font-size: 0.82rem; line-height: 1.15 }
.toggle { padding-inline: 8px; border: 1px solid #8d7c62; background: none }
.toggle[aria-pressed="true"] { border-color: var(--thread); color: white; background: var(--thread) }

/* A touch screen's buttons are larger. */
@media (pointer: coarse) {
  .joins { --join-width: 11.25rem }
}
