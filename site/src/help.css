ol { display: grid; gap: 10px; padding-inline-start: 20px; }
