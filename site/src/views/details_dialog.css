form { display: grid; gap: 1rem; }
h2, p { margin: 0; }
.pair { display: grid; grid-template-columns: 1fr 1fr; gap: 0.375rem 0.75rem; align-items: end; }
.pair :is(input, select) { width: 100%; min-width: 0; }
.pair label { min-width: 0; }
.whole { grid-column: 1 / -1; }
small { grid-column: 1 / -1; color: var(--muted-foreground); }
