.report { display: flex; flex: 1; flex-direction: column; gap: 16px; }
.report p, h2, dl, dd, ul { margin: 0; }

.stamp {
  align-self: start;
  padding: 3px 12px;
  rotate: -3deg;
  border: 3px double;
  border-radius: 4px;
  font: 700 0.95rem var(--font-heading);
  letter-spacing: 0.12em;
  text-transform: uppercase;
}

.stamp:not(.success) { color: #f0b35a; }

h2 { color: #f3dcae; font: italic 600 1.8rem/1.1 var(--font-heading); letter-spacing: 0; }

dl {
  display: grid;
  grid-template-columns: 1fr 1fr;
  gap: 14px;
  padding-block: 16px;
  border-block: 1px solid var(--border);
}

dl :global(div) { display: block; }
dt { color: var(--muted-foreground); font-size: 0.8rem; }
dd { font: 600 1.45rem var(--font-heading); }

.faults { color: #f0b35a; }
ul { padding-inline-start: 18px; }

/* These stay in view, or giving one the focus would scroll the stamp away. */
.choices {
  position: sticky;
  bottom: 0;
  display: grid;
  gap: 8px;
  margin-block: auto -16px;
  padding-block: 8px;
  background: var(--background);
}

@container stacked (width > 0) {
  .report { gap: 10px; }
  h2 { font-size: 1.4rem; }
  dl { grid-template-columns: repeat(4, auto); gap: 8px; padding-block: 8px; }
  dt { font-size: 0.72rem; }
  dd { font-size: 1.1rem; }
  .choices { display: flex; flex-wrap: wrap; margin-block: 0 -10px; }
  .choices button { flex: 1 0 auto; }
}

/* A second row of these would fill the panel. */
@container cramped (width > 0) {
  .choices { flex-wrap: nowrap; padding-block: 4px; }
  .choices button { height: 36px; min-height: 0; padding-inline: 4px; font-size: 0.8125rem; }
}
