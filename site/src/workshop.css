/* Its height is fixed, so that the dots stay where they are as the list and the reasons grow. */
dialog.workshop.light { width: min(900px, 100vw - 24px); height: 720px }
dialog.workshop[open] { display: flex; flex-direction: column; gap: 10px }
dialog.workshop > :global(*) { margin: 0 }

.halves { display: grid; flex: 1; grid-template-columns: repeat(2, minmax(0, 1fr)); gap: 10px 28px }
.half { display: flex; flex-direction: column; gap: 10px }
.segmented { display: flex; flex-wrap: wrap }
.segmented button { flex: 1; padding-inline: 0.25em }

#outlook { margin: 0; font: 1.5rem/1.2 var(--serif); color: var(--ink) }
.model { align-self: center }

form { display: grid; grid-template-columns: minmax(0, 1fr) auto; align-items: end; gap: 6px 8px; margin: auto 0 0 }
form > * { align-self: end; margin: 0 }
#hindrance { grid-column: 1 / -1; min-height: 2.6em; font-size: 0.85rem; line-height: 1.3; color: var(--faded-ink) }

@media (max-width: 720px) {
  dialog.workshop.light { width: calc(100vw - 12px); height: 100dvh; padding: 12px; scroll-padding-bottom: 4rem }
  .halves { display: flex; flex-direction: column }
  .half { display: contents }
  .segmented button { font-size: 0.8rem }
  #outlook { padding: 8px 0; border-top: 1px solid #8d7c6260; font-size: 1.15rem; background: var(--cream) }
}

/* It stays in sight while the joins above it are changed, if that leaves room for them. */
@media (max-width: 720px) and (min-height: 20em) {
  #outlook { position: sticky; bottom: -12px }
}
