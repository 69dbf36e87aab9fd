@import "stet/look";

@palette { color: #e9a23b; gray: warm }

:root {
  --font-heading: "Iowan Old Style", "Palatino Linotype", Palatino, Georgia, "Liberation Serif", serif;
  --radius: 8px;
}

.game {
  display: grid;
  grid-template-rows: auto minmax(0, 1fr);
  height: 100dvh;
}

.game > main {
  display: grid;
}

.stage {
  position: relative;
  overflow: hidden;
  background: radial-gradient(ellipse at 45% 35%, #27474a, #14282c 75%, #0f1f23);
}

.stage canvas {
  position: absolute;
  inset: 0;
  width: 100%;
  height: 100%;
}
