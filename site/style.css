@import "stet/look";

@palette { color: #e9a23b; gray: warm }

:root {
  --font-heading: "Iowan Old Style", "Palatino Linotype", Palatino, Georgia, "Liberation Serif", serif;
  --radius: 8px;
}

.game {
  display: grid;
  grid-template-rows: auto minmax(0, 1fr);
  height: 100dvh;
}

.game > header {
  display: flex;
  align-items: center;
  gap: 6px;
  padding: 8px 16px;
  border-bottom: 1px solid var(--border);
}

.game > header hgroup {
  display: flex;
  flex: 1;
  flex-wrap: wrap;
  align-items: baseline;
  gap: 0 16px;
}

.game > header p { margin: 0; font-size: 0.875rem; }

h1 {
  margin: 0;
  color: #f3dcae;
  font-size: clamp(1.1rem, 4.6vw, 1.55rem);
  letter-spacing: 0;
}

.game > header .row { flex-wrap: nowrap; gap: 2px; }

.game > main {
  display: grid;
}
