/* The words on the cloth. They're set from the left, so that none moves when the next arrives. */
.speech, .retort {
  margin: 0;
  font-size: max(1.3rem, 3.5cqw);
  line-height: 1.2;
}

.speech { font-weight: 700 }
.word { animation: land 0.5s }

/* A word joiner keeps the dash on the same line as its word. */
.ending::before { content: "\2060" }

.retort { color: var(--jade); font-style: italic }

.retort:not(.complaint) {
  position: absolute;
  bottom: -0.4em;
  font-size: max(1.05rem, 2.6cqw);
}

.swallowed s {
  display: inline-block;
  color: #8c5a2e;
  font-size: 0.8em;
  font-weight: 400;
  text-decoration-thickness: 1px;
  animation: tumble 0.9s both;
}

.swallowed s:nth-child(even) { --tilt: -4deg }

.decree { margin: 0; outline: none; font-size: max(1.7rem, 5cqw); text-align: center }
.pronouncement { margin: 0.3em 0 0; font-size: max(1.1rem, 2.6cqw); font-style: italic; text-align: center }

/* The ruling hangs over the judge's head. */
.bench {
  position: absolute;
  top: calc(100% + 4cqw);
  left: 50%;
  width: 27cqw;
  translate: -50%;
}

.ruling { --tone: var(--faded-ink); margin: 0; color: var(--tone) }
.ruling.good { --tone: var(--jade) }
.ruling.bad { --tone: var(--red) }
.ruling b { letter-spacing: 0.08em; text-transform: uppercase }

.bench .ruling {
  padding: 0.4em 0.5em;
  border: 4px double;
  border-radius: 6px;
  background: #fff8e3e6;
  font-size: max(0.85rem, 2cqw);
  line-height: 1.2;
  text-align: center;
  rotate: -2deg;
  animation: stamp 0.2s;
}

.bench .ruling b { display: block; font-size: 1.15em }

@keyframes land { from { color: var(--red) } }
@keyframes stamp { from { opacity: 0; scale: 1.7 } }

@keyframes tumble {
  from { opacity: 0 }
  to { translate: 0 0.2em; rotate: var(--tilt, 5deg) }
}

@container (width < 560px) {
  .bench { top: auto; bottom: 1.2rem; width: 92cqw }
  .bench .ruling { padding: 0.2em; rotate: -1deg }
  .bench .ruling b { display: inline; font-size: 1em }
}
