/* Its width is fixed, so that the beat keeps still as the words change. The layouts in style.css
   move it in a smaller window. */
.caller {
  --ems-wide: 20;
  position: absolute;
  top: 0.6rem;
  left: 50%;
  display: grid;
  grid-template-columns: auto 1fr;
  column-gap: 0.7em;
  width: calc(var(--ems-wide) * 1em);
  padding: 0.35em 1em 0.35em 0.35em;
  border: 2px solid transparent;
  border-radius: 3em 1em 1em 3em;
  background: rgb(29 23 51 / 0.82);
  font-size: 1rem;
  line-height: 1.2;
  white-space: nowrap;
  transform: translateX(-50%);
}

p {
  display: flex;
  align-items: center;
  justify-content: space-between;
  margin: 0;
}

.call {
  font: italic 700 1.9em / 1.2 Georgia, "Times New Roman", serif;
  transform-origin: left;
}

.points {
  color: var(--chalk);
  font-size: 1.15em;
  font-variant-numeric: tabular-nums;
}

.to-beat { color: var(--soft-chalk) }

.advice {
  padding: 0.15em 0.6em;
  border-radius: 1em;
  color: var(--night);
  font-weight: 700;
  animation: pop 0.25s ease-out;
}

.faster { background: #7fd18b }
.slower { background: #8fb4ff }

.beat {
  grid-row: span 2;
  width: 4.6em;
  height: 4.6em;
}

.ring { fill: none; stroke: var(--soft-chalk); stroke-width: 3; stroke-dasharray: 2 5.96 }
.pulse { fill: currentColor }
.mark { fill: var(--amber) }

.glow {
  position: absolute;
  inset: 0;
  box-shadow: inset 0 0 3.5rem 0.6rem currentColor;
  opacity: 0;
  transition: opacity 0.4s;
}

.new .glow { opacity: 0.85 }
.new .caller { border-color: currentColor; box-shadow: 0 0 1.5em currentColor }
.new .call { animation: pop 0.5s ease-out 3 }

@keyframes pop {
  from { transform: scale(1.25) }
}

@media (prefers-reduced-motion: reduce) {
  .advice,
  .new .call { animation: none }
}
