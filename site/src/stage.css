.stage { position: relative; flex: 1; min-height: 0; container-type: size; overflow: hidden; border-radius: 14px; background: #d9e0dc }
.stage :global(canvas) { position: absolute; inset: 0; width: 100%; height: 100% }

/* Each button stands just beyond a gap in the hedge. */
.gate {
  position: absolute;
  top: calc(50% - 22px);
  left: calc(50% - 22px);
  width: 44px;
  height: 44px;
  padding: 0;
  border: 0;
  border-radius: 50%;
  font-size: 1.25rem;
  color: var(--ink);
  background: #fffaf0;
  box-shadow: 0 1px 6px #0005;
  transform: rotate(var(--turn)) translateY(-42cqmin);
}
.gate:hover { background: var(--gold) }
.gate:disabled { opacity: 0.25 }
.gate-top { --turn: 0deg }
.gate-right { --turn: 90deg }
.gate-bottom { --turn: 180deg }
.gate-left { --turn: 270deg }
