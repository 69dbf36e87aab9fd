.checklist { display: grid; gap: 8px; margin: 0; padding: 0; list-style: none; }
.checklist li { display: flex; align-items: center; gap: 8px; margin: 0; }
.checklist .number { margin-inline-start: auto; }

.calipers { display: grid; gap: 2px; }

h2 {
  display: flex;
  align-items: baseline;
  justify-content: space-between;
  margin: 0 0 4px;
  font-size: 1.05rem;
  letter-spacing: 0;
}

h2 small { font: 0.75rem var(--font-sans); }

.pair {
  --bar: #e9a23b;
  display: grid;
  grid-template-columns: 1fr auto 1fr;
  gap: 4px 8px;
  width: auto;
  margin-inline: -8px;
  padding: 7px 8px 9px;
  border-radius: var(--radius);
  font-size: 0.875rem;
  font-variant-numeric: tabular-nums;
}

.pair.matched { --bar: #4fc583; }
.pair[aria-pressed="true"] { box-shadow: inset 0 0 0 1px #f0559b; }
.pair .length { color: var(--muted-foreground); text-align: start; }
.pair .name + .length { text-align: end; }
.pair small { color: var(--bar); font-size: inherit; }

.bars { display: grid; grid-column: 1 / -1; grid-template-columns: 1fr 1fr; gap: 3px; }
.bars span { height: 6px; border-radius: 0 3px 3px 0; background: var(--bar); }
.bars span:first-child { justify-self: end; border-radius: 3px 0 0 3px; }
