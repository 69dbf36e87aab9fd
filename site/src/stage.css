.stage {
  /* This is fixed, so that a longer sentence can't move the canvas during a drag. */
  --advice-height: 3rem;
  position: relative;
  overflow: hidden;
  background: radial-gradient(ellipse at 45% 35%, #27474a, #14282c 75%, #0f1f23);
}

canvas {
  position: absolute;
  top: var(--advice-height);
  width: 100%;
  height: calc(100% - var(--advice-height));
  touch-action: none;
}

.advice {
  display: grid;
  place-content: center;
  height: var(--advice-height);
  margin: 0;
  padding: 0 12px;
  background: rgb(0 0 0 / 0.22);
  color: #e7f1ec;
  font: clamp(0.9rem, 1.45vw, 1.15rem)/1.2 var(--font-heading);
  text-align: center;
}

.advice.done { background: #17623c; }

.tools {
  position: absolute;
  bottom: 8px;
  left: 8px;
  display: flex;
  gap: 4px;
}

.over-slide { cursor: move; }
.over-turn { cursor: grab; }
.over-stretch { cursor: crosshair; }

@container small-bench (width > 0) {
  .advice { padding: 0 6px; font-size: 0.8125rem; }
  .tools { display: grid; grid-template-columns: auto auto; }
  .tools button { width: 36px; min-width: 0; height: 36px; min-height: 0; }
}
