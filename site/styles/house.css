/* The dark room that the theatre stands in. */
:root {
  --font-sans: "Iowan Old Style", "Palatino Linotype", Palatino, Georgia, "Liberation Serif", serif;
  --font-heading: var(--font-sans);
  --font-size: 17px;
  --night: #170e0c;
  --ink: #24130d;
  --faded-ink: #6b4c35;
  --cream: #f7e8c8;
  --gold: #f0b650;
  --red: #a3281a;
  --jade: #1c6247;
}

body {
  min-height: 100dvh;
  background: radial-gradient(ellipse 70% 34rem at 42% 20rem, #43220f, transparent) no-repeat var(--night);
}

.house { background: none; color: var(--cream) }

.house > header {
  display: flex;
  align-items: center;
  gap: 0.4rem;
  min-height: 2.6rem;
  margin-bottom: 0.5rem;
}

.house > header p { margin: 0.3rem 0 0 0.6rem; color: #d3b891; font-style: italic; line-height: 1.1 }
.house > header select { flex: none; width: auto; margin-left: auto; border-color: #7a5238; background-color: #26150f }

h1 {
  margin: 0;
  color: var(--gold);
  font-size: clamp(1.1rem, 5vw, 2rem);
  font-style: italic;
  white-space: nowrap;
}

.court .theatre, .big {
  cursor: pointer;
  touch-action: manipulation;
  user-select: none;
  -webkit-user-select: none;
  -webkit-tap-highlight-color: transparent;
}

.controls { display: flex; flex-wrap: wrap; align-content: start; justify-content: center; gap: 0.4rem 0.8rem }

button.big { height: auto; padding: 0.6rem 1.2rem; font-size: 1.2rem; font-weight: 700 }
button.primary { border: 0; background: var(--red); box-shadow: 0 3px 0 #5c140b; color: #fff4dc }
button.primary:hover { background: #b93322 }

.controls button:not(.primary), .keys kbd kbd { border: 1px solid #7a5238; background: #26150f; color: var(--cream) }
.keys { width: 100%; margin: 0.3rem 0 0; color: #d3b891; font-size: 0.9rem; text-align: center }

#interrupt { flex: 1; max-width: 22rem; font-size: 1.6rem; font-style: italic }
#interrupt.waiting { background: #4a2a20; box-shadow: none; color: #c9ae8e; translate: 0 3px }

.choices { display: grid; flex: 1; grid-template-columns: repeat(3, minmax(0, 1fr)); gap: 0.6rem; max-width: 44rem; outline: none }
.choices button.big { flex-direction: column; gap: 0; padding: 0.2rem; line-height: 1.15; white-space: normal }
.choices button:enabled { border-color: var(--gold); background: #4d2013 }
.choices small { font-size: 0.9rem; font-style: italic; font-weight: 400 }
.choices kbd { border: 1px solid #7a5238; background: #26150f; color: var(--cream) }

.buttons { display: flex; flex-wrap: wrap; gap: 0.5rem }
.buttons > * { flex: auto }

.programme {
  display: grid;
  grid-template-columns: repeat(4, 1fr);
  align-self: start;
  gap: 0.6rem;
  overflow: visible;
  border: 0;
  box-shadow: none;
}

.programme [role=tab] {
  display: grid;
  grid-template-columns: 32% 1fr;
  align-items: center;
  gap: 0 0.6rem;
  height: auto;
  padding: 0.55rem;
  border: 1px solid #5b3823;
  border-radius: 8px;
  background: #26150f;
  box-shadow: none;
  color: var(--cream);
  font-size: 0.9rem;
  line-height: 1.15;
  text-align: left;
  white-space: normal;
}

.programme [role=tab]:hover { background: #3a1f14 }
.programme [role=tab][aria-selected=true] { border-color: var(--gold); background: #4d2013 }
.portrait { grid-row: span 2; width: 100%; height: auto; border-radius: 50%; background: #f8d994 }
