.edge span { color: var(--muted-foreground); }

.backward [data-field="speed"], .backward [data-field="flow"] {
  color: var(--eddy);
  font-weight: 600;
}

.heavy { --row-background: color-mix(in srgb, var(--heavy) 13%, var(--card)); }
.heavy [data-field="share"] { color: var(--heavy-text); font-weight: 600; }

.missing [data-field="speed"], .missing [data-field="flow"] {
  color: var(--destructive);
  font-weight: 600;
}

.editing { --row-background: color-mix(in srgb, var(--water) 15%, var(--card)); }
[data-field="tape"] { font-weight: 600; }

.totals td {
  border-top: 2px solid var(--border);
  font-weight: 600;
  text-align: end;
  font-variant-numeric: tabular-nums;
}

/* A phone has no room for the turns, the width and the area. */
@media screen and (max-width: 40rem) {
  .sheet :global(:is(th, td):is(:nth-child(3), :nth-child(5), :nth-child(6))) { display: none; }
  .sheet :global(:is(th, td)) { padding-inline: 0.25rem; }
}
