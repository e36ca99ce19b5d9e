.measurement { display: grid; grid-template-columns: minmax(0, 1fr); gap: 1rem; }
.river { display: grid; gap: 0.25rem; }
.entry { display: grid; gap: 1rem; align-content: start; }

@media screen and (min-width: 64rem) {
  .measurement { grid-template: auto 1fr / minmax(0, 1fr) 22rem; }
  .entry { grid-area: 1 / 2 / 3; position: sticky; top: calc(1rem + var(--covered, 0px)); align-self: start; }
}

@media print {
  .entry { display: none; }
}
