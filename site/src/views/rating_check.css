.rating { display: grid; grid-template-columns: minmax(0, 1fr); gap: 1rem; }
section { display: grid; grid-template-columns: minmax(0, 1fr); gap: 1rem; align-content: start; }
.rating :is(h2, p, dl, dd), .outcome :global(:is(h2, p)) { margin: 0; }
.rating h2 { font-size: 1rem; }
.remark, dt { color: var(--muted-foreground); font-size: 0.8125rem; }

.outcome, .equation { display: grid; gap: 0.375rem; overflow-wrap: anywhere; }
.outcome :global(button) { justify-self: start; margin-top: 0.25rem; }

.rating .outcome :global(h2) {
  color: var(--primary-text);
  font-size: 1.625rem;
  letter-spacing: -0.01em;
  line-height: 1.2;
}

.figures { display: flex; flex-wrap: wrap; gap: 0.75rem 1.75rem; }
dt { font-weight: 500; }
dd { font-size: 1.25rem; font-weight: 600; font-variant-numeric: tabular-nums; }

@media screen and (min-width: 64rem) {
  .rating { grid-template: auto 1fr / repeat(2, minmax(0, 1fr)); }
  .curve { grid-area: 1 / 2 / 3; align-self: start; }
}

@media print {
  .outcome :global(button) { display: none; }
}
