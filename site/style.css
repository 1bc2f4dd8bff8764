@import "stet/look";

@palette { color: #ffb02e }

:root {
  --night: #1d1733;
  --dusk: #3a3157;
  --chalk: #fff3e0;
  --soft-chalk: #cfc2de;
  --amber: #ffb02e;
  --font-sans: ui-rounded, system-ui, sans-serif;
  --radius: 0.75rem;
}

body {
  margin: 0;
  background: var(--night);
}

main {
  display: flex;
  flex-direction: column;
  height: 100dvh;
  min-height: 16rem;
  background: var(--night);
  color: var(--chalk);
}

/* The yard, and what lies over it. */

.stage {
  position: relative;
  flex: 1;
  overflow: hidden;
  user-select: none;
}

.stage canvas,
.overlay {
  position: absolute;
  inset: 0;
  width: 100%;
  height: 100%;
}

.yard {
  touch-action: none;
  cursor: grab;
}

/* Whatever took the mouse from the yard would stop the player's hand in the middle of a turn. */
.overlay,
.toasts,
.toast,
.tip { pointer-events: none }

h1 {
  position: absolute;
  top: 1rem;
  left: 1.5rem;
  margin: 0;
  font: italic 400 clamp(1rem, 1.7vw, 1.4rem) / 1.05 Georgia, "Times New Roman", serif;
  letter-spacing: 0;
}

h1 span {
  display: block;
  font-size: 1.75em;
  font-weight: 700;
}

.score {
  position: absolute;
  top: 0.6rem;
  right: 1.5rem;
  text-align: right;
  text-shadow: 0 1px 8px rgb(29 23 51 / 0.5);
}

.count {
  display: inline-block;
  margin-right: 0.4rem;
  font-size: clamp(2.5rem, 5vw, 4rem);
  font-variant-numeric: tabular-nums;
  line-height: 1.05;
  animation: land 0.25s ease-out;
}

.best {
  display: block;
  width: fit-content;
  margin-inline: auto -0.5rem;
  padding-inline: 0.5rem;
}

/* The sun and the lights can be behind these. */
.best,
.rhyme {
  border-radius: 2rem;
  background: rgb(29 23 51 / 0.6);
}

.toasts { --toasts-inset: 7.5rem 1rem auto auto }

.toast {
  border: 3px solid #8a5a3c;
  background: #21403c;
  color: #ffd36b;
  font-weight: 600;
}

/* A toast can't be clicked, and soon goes by itself. */
.toast button { display: none }

@keyframes land {
  from { transform: translateY(-0.1em) scale(1.15); color: var(--amber) }
}

.rhyme {
  position: absolute;
  top: 1.5rem;
  left: 50%;
  margin: 0;
  padding: 0.2rem 0.8rem;
  color: rgb(255 243 224 / 0.5);
  font: italic 700 clamp(1.1rem, 2.2vw, 2rem) / 1.2 Georgia, "Times New Roman", serif;
  text-shadow: 0 1px 8px rgb(29 23 51 / 0.6);
  white-space: nowrap;
  transform: translateX(-50%);
}

.rhyme .sung { color: var(--chalk) }
.rhyme .now { color: #ffd36b }

/* The camera measures this strip, and keeps the children above it. The hint can't get out of it. */
.hint-room {
  position: absolute;
  inset: auto 0 0;
  display: flex;
  height: 4.1rem;
  align-items: end;
  justify-content: center;
  overflow: hidden;
}

.hint {
  display: flex;
  max-width: 94%;
  gap: 0.85rem;
  align-items: center;
  margin: 0 0 0.6rem;
  padding: 0.6rem 1.2rem 0.6rem 0.8rem;
  border-radius: 2rem;
  background: rgb(29 23 51 / 0.82);
  line-height: 1.3;
}

.hint > :only-child { padding-left: 0.4rem }

.hint small {
  display: block;
  color: var(--soft-chalk);
}

/* The dot goes round at the pace that the jumper likes. */
.orbit {
  position: relative;
  flex: none;
  width: 2.1rem;
  height: 2.1rem;
  border: 2px dotted var(--soft-chalk);
  border-radius: 50%;
  animation: orbit 0.95s linear infinite;
}

.orbit::after {
  content: "";
  position: absolute;
  top: -0.4rem;
  left: calc(50% - 0.35rem);
  width: 0.7rem;
  height: 0.7rem;
  border-radius: 50%;
  background: var(--amber);
}

@keyframes orbit {
  to { transform: rotate(1turn) }
}

/* The bar of controls. */

.bar {
  display: flex;
  gap: 2vw;
  align-items: center;
  justify-content: space-between;
  padding: 0.6rem 1.5rem 1.15rem;
}

.bar button {
  border-color: transparent;
  background: var(--dusk);
  color: var(--chalk);
  white-space: nowrap;
}

.bar button:hover { filter: brightness(1.15) }
.bar .segmented { background: var(--dusk) }

.bar .segmented [aria-pressed="true"] {
  background: var(--chalk);
  color: var(--night);
}

.choices,
.actions {
  display: flex;
  gap: 0.5rem;
}

.demo { min-width: 10rem }

.bar .primary {
  background: var(--amber);
  color: #2d1c00;
}

/* The layouts. A window gets just one of these four, where a rem is usually 16 pixels:

                          up to 44rem wide   up to 54rem   wider
     over 30rem high      upright            upright       roomy
     27.5 to 30rem high   small              sideways      sideways
     under 27.5rem high   sideways           sideways      sideways

                The rhyme is            The gauge is
     roomy      beside the title        beside the buttons
     upright    below the title         in a row of its own
     sideways   beside the title        beside the buttons
     small      in the title's place    in a row of its own

   Roomy is what's above. The other three come next, then what they share in the bar, and last the
   places for Pepper's call and the toasts. No query overrides another, so their order is free. */

/* Upright. */
@media (height > 30rem) and (width <= 54rem) {
  h1 { left: 1rem }
  .score { right: 1rem }

  .rhyme {
    top: 5.2rem;
    font-size: clamp(0.95rem, 4vw, 1.5rem);
  }

  .hint { font-size: 0.875rem }

  /* On a phone, the hint's lines wrap. */
  @media (width <= 32rem) {
    .hint-room { height: 6.25rem }
  }

  .bar {
    gap: 1rem 0.5rem;
    padding: 0.6rem 1rem 0.8rem;
  }

  .bar .segmented { flex: 1 1 auto }

  .bar .segmented button {
    flex: 1 1 auto;
    padding-inline: 0.3rem;
    font-size: min(0.875rem, 3.7vw);
  }

  .demo { flex: 1 }
}

/* Sideways and small have no height to spare, so everything keeps to the edges. */
@media (height <= 30rem) {
  h1 {
    top: 0.4rem;
    left: 0.75rem;
    font-size: 0.75rem;
  }

  .score {
    top: 0.2rem;
    right: 0.75rem;
    line-height: 1;
  }

  .count { font-size: 1.7rem }
  .rhyme { top: 0.3rem }

  .hint-room { height: 2.6rem }

  .hint {
    gap: 0.6rem;
    margin-bottom: 0.2rem;
    padding: 0.2rem 0.8rem 0.2rem 0.5rem;
    font-size: 0.75rem;
  }

  .orbit {
    width: 1.4rem;
    height: 1.4rem;
    margin: 0.2rem;
  }

  .hint .keys { display: none }

  .bar {
    padding-top: 0.25rem;
    padding-inline: 0.6rem;
    font-size: 0.75rem;
  }

  .bar button {
    padding-inline: 0.45rem;
    font-size: 0.75rem;
  }

  .choices .segmented button { min-height: 1.6rem }
  .demo { min-width: 7.6rem }

  /* Sideways. */
  @media (height < 27.5rem), (width > 44rem) {
    .bar {
      gap: 0.6rem;
      padding-bottom: 1rem;
    }
  }

  /* Small. The rhyme goes on two lines if it has to. */
  @media (height >= 27.5rem) and (width <= 44rem) {
    .overlay:has(.rhyme) h1 { opacity: 0 }
    .toasts { --toasts-inset: 5.2rem 1rem auto auto }

    .rhyme {
      left: 0.4rem;
      max-width: calc(100vw - 8.75rem);
      padding-inline: 0.6rem;
      border-radius: 0.9rem;
      font-size: min(1.1rem, 4.6vw);
      white-space: normal;
      transform: none;
    }

    .rhyme span {
      display: inline-block;
      white-space: pre;
    }

    .bar { gap: 1.3rem 0.4rem }
    .bar > .gauge { font-size: 0.85rem }
  }
}

/* In upright and small, the gauge has a row of its own, and the buttons go below it. */
@media (height > 30rem) and (width <= 54rem), (27.5rem <= height <= 30rem) and (width <= 44rem) {
  .bar { flex-wrap: wrap }

  .bar > .gauge {
    order: -1;
    flex-basis: 100%;
    max-width: none;
  }

  .choices,
  .actions { flex: 1 1 auto }
}

/* In all but upright, one choice goes above the other if the bar has little to spare. */
@media (54rem < width <= 68rem), (height <= 30rem) and (width <= 54rem) {
  .choices {
    flex-direction: column;
    gap: 0.2rem;
    margin-block: -0.15rem -0.85rem;
  }

  .choices .segmented { padding: 2px }

  .choices .segmented button {
    flex: 1;
    padding-block: 0;
  }

  @media (height > 30rem) {
    .choices .segmented button { min-height: 1.9rem }
  }
}

/* In sideways and small, the other buttons go in two rows too if it has even less. */
@media (height <= 30rem) and (width <= 41rem) {
  .actions {
    display: grid;
    grid-template-columns: 1fr auto;
    gap: 0.2rem;
    margin-block: -0.15rem -0.85rem;
  }

  .actions button { min-height: 1.85rem }
  .demo { grid-column: span 2 }
}

/* Pepper's call is wider than the rhyme, so it has borders of its own:

                          up to 32rem wide   up to 44rem       wider
     over 46rem high      below              below             between
     30 to 46rem high     title's place      title's place     between
     up to 30rem high     title's place      between, low      between, low

   Between the title and the count is where caller.css has it. */

/* Between, low. */
@media (height <= 30rem) and (width > 32rem) {
  .overlay .caller {
    top: 0.2rem;
    padding-block: 0.1em;
    font-size: min(0.75rem, 3.2vh);
  }
}

/* Below the title and the count, with any toast below that. */
@media (height > 46rem) and (width <= 44rem) {
  .overlay .caller {
    top: 5rem;
    font-size: min(1rem, 4.4vw);
  }

  .playing-pepper .toasts { --toasts-inset: 11rem 1rem auto auto }
}

/* In the title's place, since below it would cover the children. */
@media (30rem < height <= 46rem) and (width <= 44rem), (height <= 30rem) and (width <= 32rem) {
  .playing-pepper h1 { opacity: 0 }
  .playing-pepper .count { font-size: 1.7rem }

  .overlay .caller {
    top: 0.4rem;
    left: 0.4rem;
    font-size: min(0.8rem, (100vw - 8.5rem) / var(--ems-wide));
    transform: none;
  }

  /* On the narrowest screens the beat and the call give up some room to keep the points legible. */
  @media (width <= 24rem) {
    .overlay .caller {
      --ems-wide: 16.5;
      column-gap: 0.4em;
      padding-right: 0.6em;
    }

    .caller .beat { width: 3.2em }
    .caller .call { font-size: 1.6em }
    .caller .points { font-size: 1.05em }
  }
}

/* In a wide window a toast tucks in under the count, between the call and the partner's head. */
@media (width > 54rem) {
  .toasts { --toasts-inset: calc(2rem + clamp(2.5rem, 5vw, 4rem)) 1rem auto auto }

  .toast {
    width: fit-content;
    margin-left: auto;
    padding-inline: 0.75rem;
  }
}

/* These go by the device and the player's wishes, in any layout. */

@media (hover: none) {
  .hint .keys { display: none }
}

@media (prefers-reduced-motion: reduce) {
  .count,
  .orbit { animation: none }
}
