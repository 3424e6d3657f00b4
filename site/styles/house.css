/* The dark room that the theatre stands in. */
:root {
  --font-sans: "Iowan Old Style", "Palatino Linotype", Palatino, Georgia, "Liberation Serif", serif;
  --font-heading: var(--font-sans);
  --font-size: 17px;
  --night: #170e0c;
  --ink: #24130d;
  --faded-ink: #6b4c35;
  --cream: #f7e8c8;
  --gold: #f0b650;
  --red: #a3281a;
  --jade: #1c6247;
}

body {
  min-height: 100dvh;
  background: radial-gradient(ellipse 70% 34rem at 42% 20rem, #43220f, transparent) no-repeat var(--night);
}

.house {
  /* The stage gets narrower in a short window, so that the button under it stays in sight. */
  max-width: clamp(58rem, 250dvh - 40rem, 84rem);
  margin: 0 auto;
  padding: 0.6rem clamp(0.5rem, 2vw, 1.5rem) 1rem;
  background: none;
  color: var(--cream);
}

.house > header {
  display: flex;
  align-items: center;
  gap: 0.4rem;
  min-height: 2.6rem;
  margin-bottom: 0.5rem;
}

h1 {
  margin: 0 auto 0 0;
  color: var(--gold);
  font-size: clamp(1.4rem, 4vw, 2rem);
  font-style: italic;
  white-space: nowrap;
}
