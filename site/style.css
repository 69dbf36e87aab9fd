@import "stet/look";

@palette { color: #e9a23b; gray: warm }

:root {
  --font-heading: "Iowan Old Style", "Palatino Linotype", Palatino, Georgia, "Liberation Serif", serif;
  --radius: 8px;
}

.game {
  display: grid;
  grid-template-rows: auto minmax(0, 1fr);
  height: 100dvh;
}

.game > header {
  display: flex;
  align-items: center;
  gap: 6px;
  padding: 8px 16px;
  border-bottom: 1px solid var(--border);
}

.game > header hgroup {
  display: flex;
  flex: 1;
  flex-wrap: wrap;
  align-items: baseline;
  gap: 0 16px;
}

.game > header p { margin: 0; font-size: 0.875rem; }

h1 {
  margin: 0;
  color: #f3dcae;
  font-size: clamp(1.1rem, 4.6vw, 1.55rem);
  letter-spacing: 0;
}

.game > header .row { flex-wrap: nowrap; gap: 6px; }

.game > main {
  display: grid;
  grid-template: minmax(0, 1fr) / minmax(0, 1fr) 340px;
}

.game .panel {
  display: grid;
  grid-template: minmax(0, 1fr) auto / minmax(0, 1fr);
  border-inline-start: 1px solid var(--border);
}

.game aside {
  display: flex;
  flex-direction: column;
  overflow-y: auto;
}

.game aside > section { padding: 16px 18px; }
.game aside > section + section { border-top: 1px solid var(--border); }

/* A warning stays until it's dismissed, so it's kept clear of the button to fly. */
@media (min-width: 761px), (orientation: landscape) {
  .toasts { --toasts-inset: auto 1rem 5rem auto; }
}

/* In flight, a notice goes over the sky, where it hides none of the report's buttons. */
.flying .toasts { --toasts-inset: auto calc(340px + 1rem) 1rem auto; }

/* On a phone, or in any window too narrow for both, the bench stays put and the panel scrolls
   beneath it. */
@media (max-width: 760px) and (orientation: portrait), (width < 560px) {
  .game > main { grid-template: 62% minmax(0, 1fr) / minmax(0, 1fr); }
  .game .panel { border-inline-start: 0; }
  .game aside > section { padding: 12px 16px; }
  .flying .toasts { --toasts-inset: auto 1rem 38% auto; }
}

/* If that window is short too, the header and the buttons give up what room they can. */
@media (width < 560px) and (height < 480px) {
  .game > header { height: 44px; padding: 0 8px; }
  .game > header hgroup { display: block; min-width: 0; white-space: nowrap; }
  .game > header hgroup > * { overflow: hidden; text-overflow: ellipsis; }
  .game > header p { font-size: 0.6875rem; }
  h1 { font-size: 0.95rem; }
  .game > header button, .game .launch button, .game .choices button { height: 36px; min-height: 0; }
  .game > header button { width: 36px; min-width: 0; padding: 0; }
  .game aside > section { padding-block: 6px; }
}
