/* Where the parts of each screen go, in each size of window. The sizes in this comment are pixels at
   the browser's usual type, where a query's rem is 16. A hearing has these layouts:

   Layout    Window                             What it does
   Roomy     832 wide and 704 high, or more     The slate is beside the stage.
   Low       832 wide or more, 512 to 703 high  As roomy, but the keepsakes go below the gauges.
   Compact   under 832 wide, or under 512 high  It fills the window, in one of these three ways.
   Upright   compact, and no wider than high    The stage, the buttons and the slate are stacked.
   Sideways  compact, and wider than high       The slate and the buttons are beside the stage.
   Short     sideways, and under 368 high       As sideways, but the stage takes the title's place.

   A window gets every block below that it matches, so their order matters, and this sheet is the
   last to be imported. The stage also goes by its own width, in theatre.css and captions.css. */

/* EVERY SCREEN */

.house {
  /* The stage gets narrower in a short window, so that the button under it stays in sight. */
  max-width: clamp(58rem, 165dvh - 1rem, 84rem);
  margin: 0 auto;
  padding: 0.6rem clamp(0.5rem, 2vw, 1.5rem) 1rem;
}

main {
  display: grid;
  grid-template: "stage side" auto "below side" 1fr / minmax(0, 1fr) 19rem;
  gap: 0.8rem 1.1rem;
}

main > * { grid-area: below }
main > .theatre { grid-area: stage }
main > aside, main > .briefing { grid-area: side }

@media (width < 52rem) {
  main { grid-template: "stage" "side" "below" / minmax(0, 1fr) }
}

/* A HEARING */

/* Roomy. The buttons are as high as the answers that take their place, so that nothing moves unless
   an answer needs another line. */
.appeal .controls .big { height: 3.4rem }
.appeal .choices .big { height: auto; min-height: 3.4rem }

/* Low and compact. The keepsakes would push the gauges out of sight, so the slate is reordered:
     0  its heading, the demands and the gauges, which have to stay in sight;
     1  the keepsakes, with their own heading and hint;
     2  the gauges' hints, once a compact slate has taken the gauges apart. */
@media (width < 52rem), (height < 44rem) {
  .court .paper > :is(h3, .hint, .keepsakes) { order: 1 }
  .court .gauges .hint { order: 2 }
  .paper .gauges { margin-top: 0 }
}

/* Compact. The hearing is exactly as high as the window, since a swipe to scroll it would interrupt.
   The words get their room first, and the puppets have what's left. */
@media (width < 52rem), (height < 32rem) {
  .house:has(.court) {
    display: grid;
    grid-template: auto minmax(0, 1fr) / minmax(0, 1fr);
    gap: 4px;
    height: 100dvh;
    min-height: 18rem;
    padding: 4px 8px 8px;
  }

  .house:has(.court) > header { gap: 4px; margin: 0 }
  .house:has(.court) > header :is(button, select) { min-width: 44px; height: 44px }
  .house:has(.court) h1 { font-size: clamp(1rem, 5vw, 1.5rem); line-height: 1; white-space: normal }
  .house:has(.court) .wide-only { display: none }

  main.court {
    grid-template: "stage" minmax(0, 1.65fr) "below" auto "side" minmax(0, 1fr) / minmax(0, 1fr);
    gap: 8px;
  }

  .court .theatre { padding: 5px }
  .court .cloth { display: flex; flex-direction: column; height: 100% }
  .court .cloth::after { height: 14px; background-position: center bottom }
  .court .cloth > svg { flex: 0 1 42cqw; width: 100%; min-height: 0; margin-inline: 0 }

  /* Each caption keeps room for its longest words, so that nothing moves as they come and go. */
  .court .captions {
    display: grid;
    flex: 1 0 auto;
    grid-template: "speech" 1fr "ruling" minmax(2.3rem, auto) "retort" minmax(1.25rem, auto) / 100%;
    height: auto;
    padding: 18px 10px 2px;
  }

  .court .speech { grid-area: speech; min-height: 4lh; margin-bottom: 6px; font-size: clamp(17px, 5.2cqw, 1.3rem) }
  .court .swallowed s { font-size: max(16px, 0.8em) }
  .court .retort.complaint { grid-area: speech; font-size: 1.2rem }
  .court .retort:not(.complaint) { position: static; grid-area: retort; font-size: 1rem }
  .court .bench { position: static; grid-area: ruling; align-self: center; width: auto; translate: none }

  /* A stamp that's askew, or that comes down from above, would cover the words. */
  .court .bench .ruling { padding: 1px 4px; border-width: 3px; rotate: none; animation-name: appear }
  .court .bench .ruling b { display: inline; font-size: 0.9em }

  .court .controls { flex-wrap: nowrap; gap: 8px }
  .court .controls .big { height: 48px; padding: 0 0.6rem; font-size: 1.05rem }
  .court #interrupt { max-width: none; font-size: 1.3rem }

  /* An appeal keeps room for a quotation of two lines, and for the answers' forecasts. */
  .court.appeal .retort:not(.complaint) { align-self: center; line-height: 1.1 }
  .court.appeal .captions { grid-template-rows: 1fr minmax(2.3rem, auto) minmax(2.4rem, auto) }
  .court.appeal .controls .big { height: auto; min-height: 52px }
  .court .choices { gap: 4px; max-width: none }
  .court .choices .big { justify-content: start; padding: 3px 2px 0; font-size: 0.95rem; line-height: 1.05 }
  .court .choices small { margin-block: auto; font-size: 13px; line-height: 1 }

  /* The slate has the demands, the gauges and the count of unspent keepsakes at its top. Only the
     keepsakes and hints may have to be scrolled to, and that leaves the stage where it is. */
  .court .paper {
    display: grid;
    grid-template-columns: minmax(0, 1fr) auto auto;
    align-content: start;
    gap: 2px 8px;
    padding: 8px 10px;
    overflow-y: auto;
  }

  .court .paper > *, .court .gauges .hint { grid-column: 1 / -1 }
  .court .paper > h2 { font-size: 1rem }
  .court .paper > h3 { margin-top: 2px; padding-top: 4px }
  .court .paper .hint { font-size: 0.8rem; line-height: 1.15 }
  .court .paper > .demands { gap: 2px; margin: 2px 0; font-size: 0.95rem }
  .court .demands li { gap: 6px }
  .court .demands small { display: inline; font-size: 0.62rem }
  .court .seal { width: 1.1rem; height: 1.1rem; font-size: 0.8rem }
  .court .held .seal { animation-name: appear }
  .court .keepsakes { display: flex; flex-wrap: wrap; gap: 0 0.6rem; font-size: 0.85rem; line-height: 1.15 }
  .court .keepsakes li { margin: 0 }
  .court .paper .gauges, .court .gauges > div { display: contents }
  .court .gauges dt { font-size: 0.62rem; line-height: 1.3; white-space: nowrap }
  .court .oil .hint { margin-top: 2px; padding-top: 4px; border-top: 1px solid #6b4c3540 }

  /* The drops of oil shrink if they must, so that none is cut off. */
  .court .pips { align-items: center }
  .court .pips i { min-width: 0; height: auto; aspect-ratio: 1 }
  .court .temper i { width: 10px }
}

/* Upright. The gauges stand side by side, each under its name. */
@media ((width < 52rem) or (height < 32rem)) and (orientation: portrait) {
  .court .gauges dt { grid-row: 3 }
  .court .gauges dd:not(.hint) { grid-row: 4; align-self: center }
  .house:has(.court) { min-height: 31rem }
}

/* Sideways. In a wider font, the slate and the buttons get more room. */
@media ((width < 52rem) or (height < 32rem)) and (orientation: landscape) {
  main.court { grid-template: "stage side" minmax(0, 1fr) "stage below" auto / minmax(0, 1fr) max(16.5rem, 28ch) }
  .court .speech { min-height: 3lh; font-size: clamp(17px, 3.7cqw, 1.3rem) }
  .court .paper { grid-template-columns: auto minmax(0, 1fr); align-items: center }
  .court .demands small { display: block }
  .court .pips { justify-content: end }
}

/* Short. An address bar leaves a phone less height still, so the slate is set close. */
@media (height < 23rem) and (orientation: landscape) {
  .house:has(.court) { grid-template-rows: minmax(0, 1fr); padding: 4px }
  .house:has(.court) > * { grid-area: 1 / 1 }
  .house:has(.court) > header { z-index: 1; place-self: start end }
  .house:has(.court) h1 { position: absolute; width: 1px; height: 1px; overflow: hidden; clip-path: inset(50%) }

  main.court {
    grid-template-areas: "stage ." "stage side" "stage below";
    grid-template-rows: 44px minmax(0, 1fr) auto;
    gap: 4px;
  }

  .court .theatre { padding: 3px }
  .court .captions { padding-inline: 6px }
  .court .speech { min-height: 4lh; font-size: 17px }
  .court .paper { gap: 1px 8px; padding-block: 4px; line-height: 1.05 }
  .court .paper > h2 { font-size: 0.85rem }
  .court .paper > h3 { padding-top: 2px }
  .court .paper > .demands { gap: 1px; margin: 0; font-size: 0.9rem }
  .court .demands li { line-height: 1.05 }
}

@keyframes appear { from { opacity: 0; scale: 0.8 } }

/* THE PLAYBILL */

@media (width < 52rem) {
  .programme { grid-template-columns: 1fr 1fr }
}

/* The playbill scrolls, so Begin comes straight after the dispute's title, where it's in sight. */
@media (width < 36rem), (height < 32rem) {
  .briefing > :is(h2, .big) { order: -1 }
  .briefing > .big { margin-top: 0 }
}

/* Sideways, the stage alone would fill the window, so the briefing stays beside it. */
@media (width < 52rem) and (height < 32rem) and (orientation: landscape) {
  main.playbill { grid-template: "stage side" auto "below side" 1fr / minmax(0, 1fr) 16.5rem }
}

/* THE VERDICT */

/* There's no room for three columns, so a line's speaker, words and ruling are stacked. */
@media (width < 66rem) {
  .minutes li { grid-template-columns: 1fr }
  .minutes li:has(.miss) .line { grid-row: auto }
}

/* THE RECESS */

/* In the middle of a very high window, Carry on would lie over the hearing's buttons. */
dialog.paper { bottom: max(0px, 100dvh - 60rem) }
