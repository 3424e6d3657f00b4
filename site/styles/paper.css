/* The court's papers, which lie beside the stage. */
.paper {
  display: flex;
  flex-direction: column;
  gap: 0.7rem;
  padding: 1.1rem 1.2rem;
  border-radius: 6px;
  background: #f4e6c6;
  box-shadow: inset 0 0 36px #b9803740;
  color: var(--ink);
  line-height: 1.3;
}

.paper :is(h2, h3, p, ul, ol, dl, dd) { margin: 0 }
.paper :is(ul, ol) { padding: 0; list-style: none }
.paper h2 { font-size: 1.35rem; line-height: 1.1 }
.paper :focus-visible { outline-color: var(--ink) }

.lesson {
  padding-left: 0.7rem;
  border-left: 3px solid var(--red);
  font-style: italic;
}

.paper h3, .demands small, .gauges dt {
  color: var(--faded-ink);
  font-size: 0.72rem;
  font-weight: 700;
  letter-spacing: 0.09em;
  text-transform: uppercase;
}

.paper h3 { padding-top: 0.6rem; border-top: 1px solid #6b4c3540; color: var(--red) }
.paper .hint { color: var(--faded-ink); font-size: 0.9rem; font-style: italic }
.briefing > .big { margin-top: auto }
.appeal-offer { display: grid; gap: 0.5rem; margin-top: 0.3rem; font-size: 0.9rem }
.appeal-offer h3 { display: flex; align-items: center; justify-content: space-between }
.appeal-offer .stars { font-size: 0.9rem }

.demands { display: grid; gap: 0.45rem }
.demands li { display: flex; align-items: center; gap: 0.6rem; margin: 0; line-height: 1.15 }
.demands small { display: block }
.demands .held { color: var(--jade) }
.court .demands { font-size: 1.15rem }

.seal {
  display: grid;
  flex: none;
  place-items: center;
  width: 1.8rem;
  height: 1.8rem;
  border: 2px dashed #a98a63;
  border-radius: 50%;
}

.held .seal { border: 0; background: var(--jade); color: white; animation: stamp 0.3s }
.keepsakes, .unspent { color: var(--jade) }

.spent {
  padding: 0 0.3em;
  border: 1px solid;
  border-radius: 3px;
  color: var(--faded-ink);
  font-size: 0.65rem;
  font-weight: 700;
  letter-spacing: 0.06em;
  text-transform: uppercase;
}

.paper .gauges { display: grid; grid-template-columns: 1fr; gap: 0.6rem; margin-top: auto }
.gauges > div { display: flex; flex-wrap: wrap; align-items: center; justify-content: space-between }
.gauges .hint { width: 100% }
.pips { display: flex; gap: 3px }
.pips i { width: 14px; height: 14px; border: 1px solid #a98a63; border-radius: 50%; transition: background 0.4s }
.pips .lit { border-color: transparent; background: var(--ink) }
.oil i { width: 10px; height: 10px; border-top-left-radius: 0; rotate: 45deg }
.oil .lit { background: #c67a12 }
.temper .lit { background: var(--red) }

/* Forced colors paint over any background that isn't one of the system's own colors. */
@media (forced-colors: active) {
  .gauges .pips .lit { background: CanvasText }
}

.paper button:not(.primary) { border: 1px solid #a98a63; background: none; color: var(--ink) }
.paper button:not(.primary):hover { background: #6b4c351a }

.verdict > .paper { align-self: start }
.findings { display: grid; gap: 0.6rem }
.findings b { color: var(--red) }
.findings .upheld b { color: var(--jade) }

.minutes header { display: flex; align-items: center; gap: 0.6rem }
.minutes header h2 { margin-right: auto }

.minutes li {
  display: grid;
  grid-template-columns: 8.5rem 1fr 12rem;
  align-items: baseline;
  gap: 0.1rem 0.8rem;
  margin: 0;
  padding: 0.35rem 0;
}

.minutes .speaker { color: var(--faded-ink); font-size: 0.85rem }
.minutes .ruling { font-size: 0.82rem; line-height: 1.2 }
.minutes .ruling b { font-size: 0.7rem }
.minutes u { text-decoration: underline 2px var(--jade); text-decoration-skip-ink: none; text-underline-offset: 0.2em }
.minutes .miss { grid-column: -2; color: var(--jade); font-size: 0.82rem; font-style: italic; line-height: 1.2 }
.minutes li:has(.miss) { grid-template-rows: auto 1fr }
.minutes li:has(.miss) .line { grid-row: span 2 }
.by-rival { border-top: 1px solid #6b4c3530 }
.by-rival .line { font-weight: 700 }
.by-player .line { font-style: italic }

dialog.paper :is(dt, dd, kbd) { color: var(--ink) }

.honors li { display: flex; gap: 0.5rem; color: var(--faded-ink) }
.briefing .honors { padding-left: 1.1rem; font-size: 0.9rem; list-style: disc }
.briefing .honors li { display: list-item; margin: 0 }
.honors .earned { color: var(--ink) }
.stars { display: flex; gap: 2px; color: #98765a }
.earned svg { color: #b8720f; fill: var(--gold) }
