.compare { display: grid; grid-template-columns: minmax(0, 1fr); gap: 1rem; }
section { display: grid; grid-template-columns: minmax(0, 1fr); gap: 1rem; align-content: start; }
header { display: flex; gap: 1rem; align-items: center; justify-content: space-between; }
h2, .empty :global(h2) { margin: 0; font-size: 1rem; }

@media screen and (min-width: 64rem) {
  .compare { grid-template-columns: minmax(0, 1fr) 22rem; }
  .visits { grid-column: 1 / -1; }
}
