/* Its height is fixed, so that the dots stay where they are as the list and the reasons grow. */
dialog.workshop.light { width: min(900px, 100vw - 24px); height: 720px }
dialog.workshop[open] { display: flex; flex-direction: column; gap: 10px }
dialog.workshop > * { margin: 0 }

.halves { display: grid; flex: 1; grid-template-columns: repeat(2, minmax(0, 1fr)); gap: 10px 28px }
.half { display: flex; flex-direction: column; gap: 10px }
.segmented { display: flex }
.segmented button { flex: 1; padding-inline: 0 }

#outlook { margin: 0; font: 1.5rem/1.2 var(--serif); color: var(--ink) }
.model { align-self: center }

form { display: grid; grid-template-columns: minmax(0, 1fr) auto; align-items: end; gap: 6px 8px; margin: auto 0 0 }
form > * { margin: 0 }
#hindrance { grid-column: 1 / -1; min-height: 2.6em; font-size: 0.85rem; line-height: 1.3; color: var(--faded-ink) }

@media (max-width: 720px) {
  dialog.workshop.light { height: 100dvh; padding: 12px }
  .halves { grid-template-columns: minmax(0, 1fr); grid-template-rows: auto 1fr }
  #outlook { font-size: 1.2rem }
}
