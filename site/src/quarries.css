.quarries { display: grid; gap: 8px; }

.quarry {
  display: flex;
  align-items: center;
  justify-content: start;
  gap: 16px;
  padding: 10px 14px;
  border: 1px solid var(--border);
  border-radius: var(--radius);
  text-align: start;
}

.quarry:hover { border-color: var(--primary); }
.quarry strong { font: 600 1.15rem var(--font-heading); }
.quarry small { display: block; }

.slab-count {
  display: grid;
  flex: none;
  place-content: center;
  width: 64px;
  height: 60px;
  clip-path: polygon(8% 14%, 46% 0, 90% 9%, 100% 55%, 84% 96%, 38% 100%, 0 80%);
  background: #e6d2a6;
  color: #3a220f;
  font: 700 1.5rem/1 var(--font-heading);
  text-align: center;
}

.slab-count small { color: inherit; font: 0.7rem var(--font-sans); }
.quarry-cliffs .slab-count { background: #c3c4b8; }
.quarry-badlands .slab-count { background: #eee4cf; }
.quarry-bed .slab-count { background: #b0c4d8; }
.quarry-fold .slab-count { background: #dcb08c; }
