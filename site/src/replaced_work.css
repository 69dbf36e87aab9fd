ol { display: grid; gap: 6px; margin: 6px 0 0; padding: 0; list-style: none; }
li { display: grid; margin: 0; }
button small { margin-inline-start: auto; }
