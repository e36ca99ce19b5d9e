.page { --gutter: max(clamp(0.75rem, 2.5vw, 2rem), (100% - 84rem) / 2); }

.top-bar {
  display: flex;
  gap: 0.25rem;
  align-items: center;
  padding: 0.5rem var(--gutter);
  border-bottom: 1px solid var(--border);
  background: var(--card);
}

.name { display: flex; flex: 1; gap: 0.3em; align-items: center; font-weight: 600; white-space: nowrap; }
.name :global(svg) { margin-right: 0.25rem; color: var(--water); font-size: 1.25rem; }

main { display: grid; grid-template-columns: minmax(0, 1fr); gap: 1rem; padding: 1rem var(--gutter) 3rem; }

@media print {
  .top-bar { display: none; }
  main { padding: 0; }
}
