/* The wooden frame, the cotton and the lamp behind it. */
.theatre {
  container-type: inline-size;
  padding: clamp(5px, 1vw, 12px);
  border-radius: 10px;
  background: linear-gradient(#6d2416, #41160e);
  box-shadow: inset 0 0 0 1px #a5642c, 0 0 70px #f0963226;
}

.cloth {
  position: relative;
  isolation: isolate;
  overflow: hidden;
  border-radius: 3px;
  background:
    repeating-linear-gradient(0deg, #78461409 0 1px, transparent 1px 3px),
    repeating-linear-gradient(90deg, #7846140b 0 1px, transparent 1px 4px),
    radial-gradient(ellipse 75% 90% at 50% 48%, #fdeec4, #f6d08a 55%, #dc9546);
  box-shadow: inset 0 0 40px #6e2c0a80;
  color: var(--ink);
}

/* The lamp's flame. */
.cloth::before {
  content: "";
  position: absolute;
  inset: 0;
  z-index: -1;
  background: radial-gradient(ellipse 42% 55% at 50% 55%, #fffbeb, transparent);
  animation: flicker 3.1s infinite alternate;
}

/* The scalloped valance. */
.cloth::after {
  content: "";
  position: absolute;
  inset: 0 0 auto;
  height: 20px;
  background: radial-gradient(circle at 50% 0, #7d2114 14px, #d99a3d 14.5px 16px, transparent 17px) center / 34px 20px;
}

@keyframes flicker {
  0%, 42%, 80% { opacity: 0.85 }
  20%, 66% { opacity: 0.6 }
  28%, 100% { opacity: 0.75 }
}

.captions {
  position: relative;
  z-index: 1;
  height: 19cqw;
  padding: 4.2cqw 6cqw 0;
}

.cloth > svg {
  display: block;
  width: 100%;
  margin-bottom: -1px;
  aspect-ratio: 5 / 2;
}

@container (width < 560px) {
  .captions { height: 12.5rem; padding: 1.8rem 1rem 0 }

  /* The reeds give way, so that the puppets can be larger. */
  .cloth > svg { width: 122%; max-width: none; margin-inline: -11% }
}
