.clues {
  display: grid;
  grid-template-columns: auto 1fr auto auto 3.7rem;
  gap: 2px 6px;
  margin: 0;
  padding: 0;
  font-size: 0.8125rem;
  font-variant-numeric: tabular-nums;
  white-space: nowrap;
}

li { display: grid; grid-column: 1 / -1; grid-template-columns: subgrid; align-items: center; margin: 0; }
small { font-size: inherit; }

.swatch { width: 6px; height: 14px; border-radius: 3px; }
.figure, .fit { text-align: end; }
.fit:not(.success) { color: #f0b35a; }
