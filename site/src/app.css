.page { --gutter: max(clamp(0.75rem, 2.5vw, 2rem), (100% - 84rem) / 2); }

main {
  display: grid;
  grid-template-columns: minmax(0, 1fr);
  gap: 0.75rem;
  padding: 1rem var(--gutter) 3rem;
}

@media print {
  main { padding: 0; }
  main :global(:is([role="tablist"], button.icon)) { display: none; }
}
