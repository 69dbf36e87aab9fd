.stage {
  position: relative;
  overflow: hidden;
  background: radial-gradient(ellipse at 45% 35%, #27474a, #14282c 75%, #0f1f23);
}

canvas {
  position: absolute;
  inset: 0;
  width: 100%;
  height: 100%;
  touch-action: none;
}

.over-slide { cursor: move; }
.over-turn { cursor: grab; }
.over-stretch { cursor: crosshair; }
