.gauge {
  flex: 1 1 22rem;
  min-width: 0;
  max-width: 40rem;
}

.reading {
  display: flex;
  gap: 0.5rem;
  justify-content: space-between;
  align-items: baseline;
  margin: 0 0 0.4rem;
  white-space: nowrap;
}

.tempo {
  overflow: hidden;
  color: var(--soft-chalk);
  font-size: 0.875em;
  font-variant-numeric: tabular-nums;
  text-overflow: ellipsis;
}

.track {
  container-type: inline-size;
  position: relative;
  display: flex;
  height: 1.5rem;
}

.zone {
  overflow: hidden;
  font-size: min(0.75rem, 4.2cqw);
  font-weight: 600;
  line-height: 1.5rem;
  text-align: center;
  white-space: nowrap;
  transition: width 0.3s;
}

.slow { background: var(--dusk); color: var(--soft-chalk); border-radius: 0.75rem 0 0 0.75rem }
.arch { background: #7fd18b; color: #14301c }
.double { background: #8fb4ff; color: #101f45 }
.triple { background: #ff7ba3; color: #450a1e; border-radius: 0 0.75rem 0.75rem 0 }

/* This grips the track's lower edge, clear of the zones' words, and its label hangs below it. */
.scoring {
  position: absolute;
  bottom: -0.2rem;
  display: flex;
  justify-content: center;
  height: 0.4rem;
  background: var(--amber);
  box-shadow: 0 0 0 1px var(--night);
  transition: left 0.3s;
}

.scoring span {
  position: absolute;
  top: 100%;
  color: var(--amber);
  font-size: 0.7rem;
  font-weight: 600;
  line-height: 1;
}

.needle {
  position: absolute;
  top: -0.3rem;
  width: 0.9rem;
  height: 0.55rem;
  margin-left: -0.45rem;
  background: white;
  clip-path: polygon(0 0, 100% 0, 50% 100%);
  transition: left 0.15s linear;
}

/* The slider lies over the track, and overhangs by half a thumb so that the two scales agree. */
input {
  position: absolute;
  inset: 0 -0.6rem auto;
  width: calc(100% + 1.2rem);
  max-width: none;
  height: 2.5rem;
  min-height: 0;
  margin: 0;
  padding: 0;
  background: none;
  appearance: none;
  overflow: visible;
  cursor: ew-resize;
}

input::-webkit-slider-runnable-track { background: none }
input::-moz-range-track { background: none }

input::-webkit-slider-thumb {
  width: 1.2rem;
  height: 1.2rem;
  margin-top: 1.2rem;
  border: 3px solid var(--night);
  border-radius: 50%;
  background: white;
  appearance: none;
}

input::-moz-range-thumb {
  box-sizing: border-box;
  width: 1.2rem;
  height: 1.2rem;
  border: 3px solid var(--night);
  border-radius: 50%;
  background: white;
  transform: translateY(0.6rem);
}
