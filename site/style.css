@import "stet/look";

@palette { color: #ffb02e }

body {
  margin: 0;
  background: #201a36;
}

main {
  display: flex;
  flex-direction: column;
  height: 100dvh;
  color: #fff3e0;
}

.stage {
  position: relative;
  flex: 1;
  overflow: hidden;
}

.stage canvas {
  position: absolute;
  inset: 0;
  width: 100%;
  height: 100%;
}

h1 {
  position: absolute;
  margin: 1rem 1.5rem;
}

.yard {
  touch-action: none;
  cursor: grab;
}

.overlay {
  position: absolute;
  inset: 0;
  pointer-events: none;
}
