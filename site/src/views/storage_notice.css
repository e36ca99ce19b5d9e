.unsaved {
  position: sticky;
  z-index: 10;
  padding: 0.375rem var(--gutter);
  background: var(--background);
}

.unsaved p { margin: 0; }

:global(html):has(.unsaved) {
  --covered: var(--warning-height);
  scroll-padding-top: var(--covered);
}
