.paper {
  display: flex;
  flex-direction: column;
  gap: 10px;
  min-height: calc(100dvh - 80px - var(--notice-room));
  margin-bottom: var(--notice-room);
  padding: 18px 20px;
  border-radius: 4px;
  color: var(--ink);
  background: radial-gradient(circle at 50% 35%, #0000 55%, #8d6b2a22), var(--cream);
  box-shadow: 0 8px 24px #0006;
  outline: 0;
}
header { display: flex; align-items: baseline; justify-content: space-between; gap: 10px; border-bottom: 3px double #8d7c6280; padding-bottom: 6px }
h2 { margin: 0; font: italic 1.45rem var(--serif); white-space: pre-wrap; overflow-wrap: anywhere }
p { margin: 0 }
#tally { flex: none; font-size: 0.85rem; color: var(--faded-ink) }

footer { display: flex; flex-wrap: wrap; align-items: center; justify-content: space-between; gap: 10px; margin-top: auto }
footer label { font-size: 0.9rem; font-weight: 400 }
.verdict { width: 100% }
#objection { padding: 8px 12px; border-left: 3px solid #b3362a; font: 0.95rem/1.25 var(--serif); background: #b3362a14 }

/* The drawing leaves room for a clue. If a notice or a long title takes that, the footer stays in the window.
   In a small window with large text it doesn't, since it would cover all the joins. */
@media (min-width: 821px) and (min-height: 45em), (min-width: 1280px) and (min-height: 800px) {
  footer:has(#objection) { position: sticky; bottom: var(--notice-room); margin: auto -20px -18px; padding: 0 20px 18px; border-radius: 0 0 4px 4px; background: #f1e7d1 }
  .paper:has(#objection) :global(.joins button) { scroll-margin-bottom: 15rem }
}

.primer { margin-top: auto; padding-top: 12px; border-top: 1px solid #8d7c6260; font: 1.05rem/1.35 var(--serif) }
.primer ol { margin: 8px 0; padding-left: 1.3em; font-size: 1rem }
.primer li { margin: 2px 0 }
.primer + footer { margin-top: 0 }

@media (max-width: 820px) {
  .paper { min-height: 0; padding: 12px }
}
