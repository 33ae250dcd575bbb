ul { display: grid; grid-template-columns: repeat(auto-fill, minmax(250px, 1fr)); gap: 8px; margin: 0 0 16px; padding: 0; list-style: none }
li { display: grid; margin: 0 }

.destination {
  display: grid;
  grid-template-columns: 1fr auto;
  align-content: start;
  align-items: baseline;
  gap: 2px 12px;
  padding: 10px 14px;
  border: 1px solid #8d7c6270;
  border-radius: 8px;
  text-align: left;
  white-space: normal;
  background: #fffaee;
}
.destination:hover { background: white }
.destination[aria-current="true"] { border-color: var(--ink); box-shadow: 0 0 0 1px var(--ink) }
strong { font: 1.2rem var(--serif); white-space: pre-wrap; overflow-wrap: anywhere }
.teaser, small { font-size: 0.85rem; line-height: 1.3; color: var(--faded-ink) }
small { text-align: right }

.offer { display: flex; flex-wrap: wrap; align-items: center; gap: 8px }
.offer p { flex: 1 0 260px; margin: 0 }
.offer button { border: 1px solid #8d7c6270; background: #fffaee }

.own { justify-content: space-between; margin: 16px 0 8px; padding-top: 12px; border-top: 1px solid #8d7c6260 }
h3 { margin: 0; font: italic 1.3rem var(--serif); outline: 0 }
.none { margin: 0; font-size: 0.85rem; color: var(--faded-ink) }
.worlds { grid-template-columns: minmax(0, 1fr); margin: 0 }
.worlds li { grid-template-columns: minmax(0, 1fr) auto; align-items: center; gap: 6px }

/* The look exempts the current entry from forced colors, so all of it has to be given the theme's. */
@media (forced-colors: active) {
  .destination[aria-current="true"] { color: HighlightText; background: Highlight }
  .destination[aria-current="true"] :global(*) { color: inherit }
}

@media (max-width: 420px) {
  .worlds li { grid-template-columns: minmax(0, 1fr); gap: 0 }
  .worlds .ghost { justify-self: end }
}
