.top-bar {
  display: flex;
  gap: 0.25rem;
  align-items: center;
  padding: 0.5rem var(--gutter);
  border-bottom: 1px solid var(--border);
  background: var(--card);
}

.name {
  display: flex;
  flex: 1;
  gap: 0.3em;
  align-items: center;
  min-width: 0;
  overflow: hidden;
  font-weight: 600;
  white-space: nowrap;
}

.name :global(svg) { flex: none; margin-right: 0.25rem; color: var(--water); font-size: 1.25rem; }

@media print {
  .top-bar { display: none; }
}
