@import "stet/look";
@import "./layouts.css";

@palette { color: #e9a23b; gray: warm }

:root {
  --font-heading: "Iowan Old Style", "Palatino Linotype", Palatino, Georgia, "Liberation Serif", serif;
  --radius: 8px;
}

.game {
  display: grid;
  grid-template-rows: auto minmax(0, 1fr);
  height: 100dvh;
}

.game > header {
  display: flex;
  align-items: center;
  gap: 6px;
  padding: 8px 16px;
  border-bottom: 1px solid var(--border);
}

.game > header hgroup {
  display: flex;
  flex: 1;
  flex-wrap: wrap;
  align-items: baseline;
  gap: 0 16px;
}

.game > header p { margin: 0; font-size: 0.875rem; }

h1 {
  margin: 0;
  color: #f3dcae;
  font-size: clamp(1.1rem, 4.6vw, 1.55rem);
  letter-spacing: 0;
}

.game > header .row { flex-wrap: nowrap; gap: 6px; }

.game > main {
  display: grid;
  grid-template: minmax(0, 1fr) / minmax(0, 1fr) 340px;
}

.game .panel {
  display: grid;
  grid-template: minmax(0, 1fr) auto / minmax(0, 1fr);
  border-inline-start: 1px solid var(--border);
}

.game aside {
  display: flex;
  flex-direction: column;
  overflow-y: auto;
}

.game aside > section { padding: 16px 18px; }
.game aside > section + section { border-top: 1px solid var(--border); }

@container stacked (width > 0) {
  .game > main { grid-template: 62% minmax(0, 1fr) / minmax(0, 1fr); }
  .game .panel { border-inline-start: 0; }
  .game aside > section { padding: 12px 16px; }
}

@container cramped (width > 0) {
  .game > header { height: 44px; padding: 0 8px; }
  .game > header hgroup { display: block; min-width: 0; white-space: nowrap; }
  .game > header hgroup > * { overflow: hidden; text-overflow: ellipsis; }
  .game > header p { font-size: 0.6875rem; }
  h1 { font-size: 0.95rem; }
  .game > header button { width: 36px; min-width: 0; height: 36px; min-height: 0; padding: 0; }
  .game aside > section { padding-block: 6px; }
}

/* Notices hang from the top of the bench or sky, so they're clear of the panel in any window.
   Stet's own, such as that a save failed, come first, and the toasts follow. */
.notice-board {
  anchor-name: --notice-board;
  position: absolute;
  top: calc(var(--advice-height) + 8px);
  right: 8px;
  width: min(26rem, 100% - 16px);
}

.notice-board [role] {
  display: flex;
  align-items: center;
  justify-content: space-between;
  gap: 8px;
  margin: 0 0 4px;
  padding: 8px 14px;
  border-radius: var(--radius);
  background: var(--foreground);
  color: var(--background);
}

.notice-board button { height: 26px; min-height: 0; }

/* A browser without anchors has the toasts in the window's top corner. */
.toasts { --toasts-inset: 8px 8px auto auto; }

@supports (top: anchor(bottom)) {
  .toasts {
    --toasts-inset: anchor(bottom) auto auto anchor(left);
    position-anchor: --notice-board;
    width: anchor-size(width);
    max-width: none;
    margin: 0;
  }
}

@container small-notices (width > 0) {
  .notice-board { top: 4px; right: 4px; width: min(26rem, 100% - 8px); }
  .toast[data-kind="warning"] [aria-label="Dismiss"] { display: none; }

  .toast, .notice-board [role] {
    gap: 4px;
    margin: 0 0 2px;
    padding: 3px 8px;
    font-size: 0.8125rem;
    line-height: 1.15;
  }
}
