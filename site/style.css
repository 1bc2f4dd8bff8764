@import "stet/look";

@palette { color: #ffb02e }

:root {
  --night: #1d1733;
  --dusk: #3a3157;
  --chalk: #fff3e0;
  --soft-chalk: #cfc2de;
  --amber: #ffb02e;
  --font-sans: ui-rounded, system-ui, sans-serif;
  --radius: 0.75rem;
}

body {
  margin: 0;
  background: var(--night);
}

main {
  display: flex;
  flex-direction: column;
  height: 100dvh;
  min-height: 16rem;
  background: var(--night);
  color: var(--chalk);
}

/* The yard, and what lies over it. */

.stage {
  position: relative;
  flex: 1;
  overflow: hidden;
  user-select: none;
}

.stage canvas,
.overlay {
  position: absolute;
  inset: 0;
  width: 100%;
  height: 100%;
}

.yard {
  touch-action: none;
  cursor: grab;
}

/* Whatever took the mouse from the yard would stop the player's hand in the middle of a turn. */
.overlay,
.toasts,
.toast,
.tip { pointer-events: none }

h1 {
  position: absolute;
  top: 1rem;
  left: 1.5rem;
  margin: 0;
  font: italic 400 clamp(1rem, 1.7vw, 1.4rem) / 1.05 Georgia, "Times New Roman", serif;
  letter-spacing: 0;
}

h1 span {
  display: block;
  font-size: 1.75em;
  font-weight: 700;
}

.score {
  position: absolute;
  top: 0.6rem;
  right: 1.5rem;
  text-align: right;
  text-shadow: 0 1px 8px rgb(29 23 51 / 0.5);
}

.count {
  display: inline-block;
  margin-right: 0.4rem;
  font-size: clamp(2.5rem, 5vw, 4rem);
  font-variant-numeric: tabular-nums;
  line-height: 1.05;
  animation: land 0.25s ease-out;
}

.best {
  display: block;
  width: fit-content;
  margin-inline: auto -0.5rem;
  padding-inline: 0.5rem;
}

/* The sun and the lights can be behind these. */
.best,
.rhyme {
  border-radius: 2rem;
  background: rgb(29 23 51 / 0.6);
}

.toasts { --toasts-inset: 7.5rem 1rem auto auto }

.toast {
  border: 3px solid #8a5a3c;
  background: #21403c;
  color: #ffd36b;
  font-weight: 600;
}

/* A toast can't be clicked, and soon goes by itself. */
.toast button { display: none }

@keyframes land {
  from { transform: translateY(-0.1em) scale(1.15); color: var(--amber) }
}

.rhyme {
  position: absolute;
  top: 1.5rem;
  left: 50%;
  margin: 0;
  padding: 0.2rem 0.8rem;
  color: rgb(255 243 224 / 0.5);
  font: italic 700 clamp(1.1rem, 2.2vw, 2rem) / 1.2 Georgia, "Times New Roman", serif;
  text-shadow: 0 1px 8px rgb(29 23 51 / 0.6);
  white-space: nowrap;
  transform: translateX(-50%);
}

.rhyme .sung { color: var(--chalk) }
.rhyme .now { color: #ffd36b }

/* The camera measures this strip, and keeps the children above it. The hint can't get out of it. */
.hint-room {
  position: absolute;
  inset: auto 0 0;
  display: flex;
  height: 4.1rem;
  align-items: end;
  justify-content: center;
  overflow: hidden;
}

.hint {
  display: flex;
  max-width: 94%;
  gap: 0.85rem;
  align-items: center;
  margin: 0 0 0.6rem;
  padding: 0.6rem 1.2rem 0.6rem 0.8rem;
  border-radius: 2rem;
  background: rgb(29 23 51 / 0.82);
  line-height: 1.3;
}

.hint > :only-child { padding-left: 0.4rem }

.hint small {
  display: block;
  color: var(--soft-chalk);
}

/* The dot goes round at the pace that the jumper likes. */
.orbit {
  position: relative;
  flex: none;
  width: 2.1rem;
  height: 2.1rem;
  border: 2px dotted var(--soft-chalk);
  border-radius: 50%;
  animation: orbit 0.95s linear infinite;
}

.orbit::after {
  content: "";
  position: absolute;
  top: -0.4rem;
  left: calc(50% - 0.35rem);
  width: 0.7rem;
  height: 0.7rem;
  border-radius: 50%;
  background: var(--amber);
}

@keyframes orbit {
  to { transform: rotate(1turn) }
}

/* The bar of controls. */

.bar {
  display: flex;
  gap: 2vw;
  align-items: center;
  justify-content: space-between;
  padding: 0.6rem 1.5rem 1.15rem;
}

.bar button {
  border-color: transparent;
  background: var(--dusk);
  color: var(--chalk);
  white-space: nowrap;
}

.bar button:hover { filter: brightness(1.15) }
.bar .segmented { background: var(--dusk) }

.bar .segmented [aria-pressed="true"] {
  background: var(--chalk);
  color: var(--night);
}

.choices,
.actions {
  display: flex;
  gap: 0.5rem;
}

.demo { min-width: 10rem }

.bar .primary {
  background: var(--amber);
  color: #2d1c00;
}

/* Where the bar is one row with little to spare, one choice goes above the other. */
@media (min-width: 54.01rem) and (max-width: 68rem), (max-height: 30rem) and (max-width: 68rem) {
  .choices {
    flex-direction: column;
    gap: 0.2rem;
    margin-block: -0.15rem -0.85rem;
  }

  .choices .segmented { padding: 2px }

  .choices .segmented button {
    flex: 1;
    min-height: 1.9rem;
    padding-block: 0;
  }
}

/* On a narrow screen the rhyme goes below the title, and the controls go in rows. */
@media (max-width: 54rem) and (min-height: 30.01rem) {
  h1 { left: 1rem }
  .score { right: 1rem }

  .rhyme {
    top: 5.2rem;
    font-size: clamp(0.95rem, 4vw, 1.5rem);
  }

  .hint { font-size: 0.875rem }

  .bar {
    flex-wrap: wrap;
    gap: 1rem 0.5rem;
    padding: 0.6rem 1rem 0.8rem;
  }

  .bar > .gauge {
    order: -1;
    flex-basis: 100%;
    max-width: none;
  }

  .choices,
  .bar .segmented,
  .bar .segmented button,
  .actions { flex: 1 1 auto }

  .bar .segmented button {
    padding-inline: 0.3rem;
    font-size: min(0.875rem, 3.7vw);
  }

  .demo { flex: 1 }
}

/* On a wide screen a toast tucks in under the count, between the call and the partner's head. */
@media (min-width: 54.01rem) {
  .toasts { --toasts-inset: calc(2rem + clamp(2.5rem, 5vw, 4rem)) 1rem auto auto }

  .toast {
    width: fit-content;
    margin-left: auto;
    padding-inline: 0.75rem;
  }
}

/* These make room for Pepper's call, where caller.css puts it. */
@media (max-width: 44rem) and (min-height: 46.01rem) {
  .playing-pepper .toasts { --toasts-inset: 11rem 1rem auto auto }
}

@media (max-width: 44rem) and (min-height: 30.01rem) and (max-height: 46rem),
  (max-width: 32rem) and (max-height: 46rem) {
  .playing-pepper h1 { opacity: 0 }
  .playing-pepper .count { font-size: 1.7rem }
}

/* On an upright phone, the hint's lines wrap. */
@media (max-width: 32rem) {
  .hint-room { height: 6.25rem }
}

/* A phone on its side has no height to spare, so everything keeps to the edges. */
@media (max-height: 30rem) {
  h1 {
    top: 0.4rem;
    left: 0.75rem;
    font-size: 0.75rem;
  }

  .score {
    top: 0.2rem;
    right: 0.75rem;
    line-height: 1;
  }

  .count { font-size: 1.7rem }
  .rhyme { top: 0.3rem }

  .hint-room { height: 2.6rem }

  .hint {
    gap: 0.6rem;
    margin-bottom: 0.2rem;
    padding: 0.2rem 0.8rem 0.2rem 0.5rem;
    font-size: 0.75rem;
  }

  .orbit {
    width: 1.4rem;
    height: 1.4rem;
    margin: 0.2rem;
  }

  .hint .keys { display: none }

  .bar {
    gap: 0.6rem;
    padding: 0.25rem 0.6rem 1rem;
    font-size: 0.75rem;
  }

  .bar button {
    padding-inline: 0.45rem;
    font-size: 0.75rem;
  }

  .choices .segmented button { min-height: 1.6rem }
  .demo { min-width: 7.6rem }
}

/* On a small one the buttons go in two rows, which leaves the gauge room for its readings. */
@media (max-height: 30rem) and (max-width: 41rem) {
  .actions {
    display: grid;
    flex: none;
    grid-template-columns: 1fr auto;
    gap: 0.2rem;
    margin-block: -0.15rem -0.85rem;
  }

  .actions button { min-height: 1.85rem }
  .demo { grid-column: span 2 }
}

/* A window that's short and narrow can spare a row for the gauge, and the rhyme takes the title's
   place, on two lines if it has to. */
@media (min-height: 27.5rem) and (max-height: 30rem) and (max-width: 44rem) {
  .overlay:has(.rhyme) h1 { opacity: 0 }
  .toasts { --toasts-inset: 5.2rem 1rem auto auto }

  .rhyme {
    left: 0.4rem;
    max-width: calc(100vw - 8.75rem);
    padding-inline: 0.6rem;
    border-radius: 0.9rem;
    font-size: min(1.1rem, 4.6vw);
    white-space: normal;
    transform: none;
  }

  .rhyme span {
    display: inline-block;
    white-space: pre;
  }

  .bar {
    flex-wrap: wrap;
    gap: 1.3rem 0.4rem;
    padding-bottom: 1.15rem;
  }

  .bar > .gauge {
    order: -1;
    flex-basis: 100%;
    max-width: none;
    font-size: 0.85rem;
  }

  .choices,
  .actions { flex: 1 1 auto }
}

@media (hover: none) {
  .hint .keys { display: none }
}

@media (prefers-reduced-motion: reduce) {
  .count,
  .orbit { animation: none }
}
