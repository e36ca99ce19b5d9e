@media screen and (max-width: 40rem) {
  .visits :global(:is(th, td)) { padding-inline: 0.125rem; white-space: normal; }
}
