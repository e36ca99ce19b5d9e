.finding { display: grid; gap: 0.375rem; }

h2 {
  margin: 0;
  color: var(--primary-text);
  font-size: 1.625rem;
  letter-spacing: -0.01em;
  line-height: 1.2;
}

p { max-width: 46rem; margin: 0; }
button { justify-self: start; margin-top: 0.25rem; }

@media print {
  button { display: none; }
}
