.slab-tools {
  display: flex;
  align-items: center;
  gap: 14px;
}

.loupe {
  display: grid;
  flex: none;
  place-items: center;
  width: var(--loupe-size, 132px);
  height: var(--loupe-size, 132px);
  overflow: hidden;
  border-radius: 50%;
  background: #17302f;
  box-shadow: 0 0 0 3px #b98c43, 0 0 0 4px #000;
  color: #5d8582;
  font-size: 2.5rem;
}

.loupe canvas { width: 100%; height: 100%; }

.controls { display: grid; flex: 1; gap: 8px; min-width: 0; }
.title { display: flex; align-items: center; justify-content: space-between; }
.reading { margin: 0; }
.reading small { display: block; }
.reading strong { font: 600 1.3rem/1.1 var(--font-heading); white-space: nowrap; }

.nudges { display: grid; grid-template-columns: repeat(4, 1fr); gap: 4px; }
.nudges :global(button) { min-width: 0; padding-inline: 0; touch-action: manipulation; }
.nudges :global(button:nth-child(n + 5)) { grid-column: span 2; }

/* The clue bones need the room, so the title and the buttons take one line each. */
.bare .controls { gap: 4px; min-height: var(--loupe-size, 132px); }
.bare .reading small { display: inline; margin-inline-end: 6px; }
.bare .nudges { grid-template-columns: repeat(6, 1fr); }
.bare .nudges :global(button:nth-child(n + 5)) { grid-column: auto; }

@container stacked (width > 0) {
  .slab-tools { --loupe-size: 88px; }
  .nudges { grid-template-columns: repeat(6, 1fr); }
  .nudges :global(button:nth-child(n + 5)) { grid-column: auto; }
}
