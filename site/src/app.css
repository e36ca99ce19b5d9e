.page { --gutter: max(clamp(0.75rem, 2.5vw, 2rem), (100% - 84rem) / 2); }

main {
  display: grid;
  grid-template-columns: minmax(0, 1fr);
  gap: 0.75rem;
  padding: 1rem var(--gutter) 3rem;
}

/* A phone has no room for three tabs with their badges beside them. The room below is kept, so that
   the form doesn't jump when a badge comes. */
@media screen and (max-width: 40rem) {
  main :global([role="tablist"]) { justify-content: space-between; gap: 0; }

  main :global([role="tab"]) {
    flex-direction: column;
    justify-content: start;
    gap: 0.125rem;
    height: auto;
    min-height: 3.5rem;
    padding: 0.375rem 0.125rem;
  }

  main :global([role="tab"] .badge) { padding-inline: 0.25rem; font-size: 0.75rem; }
}

@media print {
  main { padding: 0; }
  main :global(:is([role="tablist"], button.icon)) { display: none; }
}
