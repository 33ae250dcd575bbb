.stage { position: relative; flex: 1; min-height: 0; container-type: size; overflow: hidden; border-radius: 14px; background: #d9e0dc }
.stage :global(canvas) { position: absolute; inset: 0; width: 100%; height: 100% }

/* Each button stands just beyond a gap in the hedge. */
.gate {
  position: absolute;
  top: calc(50% - 22px);
  left: calc(50% - 22px);
  width: 44px;
  height: 44px;
  padding: 0;
  border: 0;
  border-radius: 50%;
  font-size: 1.25rem;
  color: var(--ink);
  background: #fffaf0;
  box-shadow: 0 1px 6px #0005;
  transform: rotate(var(--turn)) translateY(-42cqmin);
}
.gate:hover { background: var(--gold) }
/* Once the fog has lifted, it stands on a lane of the next field, which may have footprints. */
.see-through { border: 3px solid #fffaf0; background: #fffaf059 }
.see-through:hover { border-color: var(--gold); background: #f2c26159 }
.gate:disabled { opacity: 0.25 }
.gate-top { --turn: 0deg }
.gate-right { --turn: 90deg }
.gate-bottom { --turn: 180deg }
.gate-left { --turn: 270deg }

.daylight {
  position: absolute;
  top: 10px;
  left: 10px;
  display: flex;
  align-items: center;
  gap: 9px;
  /* It stops short of the arrow for walking up. */
  max-width: calc(50% - 34px);
  padding: 7px 12px 9px 10px;
  border-radius: 10px;
  font-size: 1.3rem;
  color: var(--gold);
  background: #1c2827e0;
}
.daylight p { margin: 0 0 3px; font-size: 0.85rem; color: var(--cream) }
.daylight p span { white-space: nowrap }
.measures { display: flex; gap: 2px }
.measures span { flex: 1; height: 5px; border-radius: 2px; background: var(--gold); transition: background 0.5s }
.measures .spent { background: #ffffff30 }

.caption { display: flex; align-items: center; gap: 10px; min-height: 68px; padding: 0 4px; outline: 0 }
.caption > div { flex: 1 }
.caption p { margin: 0 }
.caption button { flex: none }
#sighting { font: 1.2rem/1.3 var(--serif) }
#advice { font-size: 0.95rem; line-height: 1.35; color: var(--gold) }

@container (max-width: 520px) or (max-height: 320px) {
  .daylight { top: 4px; left: 4px; gap: 5px; max-width: calc(50% - 28px); padding: 3px 7px 6px 5px; font-size: 0.9rem }
  .daylight p { font-size: 0.68rem; line-height: 1.25 }
}

@media (forced-colors: active) {
  .measures span { background: CanvasText }
  .measures .spent { border-bottom: 1px solid; background: Canvas }
}

@media (max-width: 820px) {
  .stage { flex: none; height: min(100vw - 16px, max(52dvh, 280px)) }
  .caption { flex-wrap: wrap; min-height: 84px }
  .caption > div { min-width: 180px }
  #sighting { font-size: 1.05rem }
  #advice { font-size: 0.85rem }
}
