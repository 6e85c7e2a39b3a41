@import "stet/look";

@palette { color: #35648f }

body { margin: 0; }

main {
  display: grid;
  grid-template: minmax(14rem, 1fr) auto / minmax(0, 1fr);
  height: 100dvh;
}

.yard {
  position: relative;
  background: #86b45e;
}

canvas {
  position: absolute;
  inset: 0;
  width: 100%;
  height: 100%;
  touch-action: none;
}
