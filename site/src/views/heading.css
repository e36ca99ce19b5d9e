.heading { display: grid; gap: 0.375rem; min-width: 0; }
h1, p { margin: 0; }

.site {
  height: auto;
  max-width: 100%;
  margin-left: -0.5rem;
  padding: 0.125rem 0.5rem;
  color: inherit;
  font: inherit;
  letter-spacing: inherit;
  text-align: start;
  white-space: normal;
  overflow-wrap: anywhere;
}

.site :global(svg) { flex: none; color: var(--muted-foreground); font-size: 1.125rem; }

.facts { display: flex; flex-wrap: wrap; gap: 0.25rem 1rem; align-items: center; }
.fact, .note { color: var(--muted-foreground); }
.note { font-style: italic; overflow-wrap: anywhere; }
.date { min-width: 6.5rem; }

@media print {
  .link, .site :global(svg) { display: none; }
}
