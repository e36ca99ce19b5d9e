.next-steps { display: grid; gap: 0.625rem; font-size: 0.875rem; }
header { display: flex; align-items: center; justify-content: space-between; }
h2, h3, p, ul { margin: 0; }
h2 { font-size: 1rem; }
h3 { font-size: 0.875rem; }

ul { display: grid; gap: 0.375rem; padding: 0; list-style: none; }
li { display: flex; gap: 0.75rem; align-items: center; justify-content: space-between; }
li button { flex: none; }
.doubts { color: var(--muted-foreground); }

.suggestions { display: flex; flex-wrap: wrap; gap: 0.5rem; }

.suggestions button {
  border-color: var(--heavy);
  background: color-mix(in srgb, var(--heavy) 12%, var(--card));
  color: var(--heavy-text);
  font-variant-numeric: tabular-nums;
}

.suggestions button:hover { background: color-mix(in srgb, var(--heavy) 24%, var(--card)); }
