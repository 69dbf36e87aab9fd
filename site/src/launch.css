.sketch { display: grid; flex: 1; place-content: center; }
.sketch > * { grid-area: 1 / 1; }
.sketch small { margin: 5px 9px; color: #5b4520; font: italic 0.85rem var(--font-heading); }

canvas {
  width: 304px;
  max-width: 100%;
  aspect-ratio: 304 / 130;
  border-radius: var(--radius);
  background: radial-gradient(#f3e7c9, #dcc79a);
}

.launch { display: grid; padding: 0 18px 14px; }
.launch button { height: 42px; font-size: 1rem; }
.launch.ready { padding-top: 8px; }

@container cramped (width > 0) {
  .launch button { height: 36px; min-height: 0; }
  .launch.ready { padding-block: 4px; }
}
