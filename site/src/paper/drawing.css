.drawing { position: relative; width: 100%; margin: 0 auto; user-select: none }
.fields-1 { max-width: 290px }
.fields-3, .fields-4 { max-width: clamp(330px, 100dvh - 450px, 460px) }
svg { display: block; width: 100%; overflow: visible }

.square rect { fill: #fdf8ea; stroke: #8d7c62; stroke-width: 1.5; transition: fill 0.4s }
.here rect { fill: #e3edc8 }
.unplanted rect { fill: none; stroke-dasharray: 5 4 }
.unplanted .contents { opacity: 0.18 }

path { fill: none; stroke: var(--thread); stroke-width: 2.2; stroke-linecap: round; stroke-linejoin: round }
.halo { stroke: var(--cream); stroke-width: 5; stroke-linecap: butt }
.arrows { stroke-width: 2.6 }
.twists { position: absolute; top: 0; left: 0; pointer-events: none }
.twist { fill: var(--cream) }
.loose { stroke: var(--ink); stroke-width: 1.5; stroke-dasharray: 2 5 }

.edge {
  position: absolute;
  display: grid;
  place-items: center;
  width: 28px;
  height: 28px;
  min-height: 0;
  padding: 0;
  translate: -50% -50%;
  border: 2px solid #8d7c62;
  border-radius: 50%;
  font-size: 0.85rem;
  font-weight: 700;
  line-height: 1;
  color: white;
  background: #fffdf6;
  opacity: 1;
  touch-action: none;
  transition: scale 0.15s;
}
/* This gives a finger more to aim at. */
.edge::before { content: ""; position: absolute; inset: -9px; border-radius: 50% }
.edge:enabled:hover { scale: 1.15 }
.joined { border-color: var(--thread); background: var(--thread) }
.edge[aria-pressed="true"] { scale: 1.25; border-color: var(--ink); color: var(--ink); background: var(--gold) }

.hinted:enabled { box-shadow: 0 0 0 5px #f0a92e; animation: beckon 1.1s infinite alternate }
@keyframes beckon { to { box-shadow: 0 0 0 9px #f0a92e70 } }
@media (prefers-reduced-motion: reduce) { .hinted:enabled { animation: none } }
@media (forced-colors: active) { .hinted:enabled:not(:focus-visible) { outline: 5px dotted Highlight } }

.post circle { fill: var(--ink); stroke: var(--cream); stroke-width: 1.5 }
.post text { font: italic 700 13px var(--serif); text-anchor: middle; fill: var(--cream) }
