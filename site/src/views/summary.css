.summary {
  display: flex;
  flex-wrap: wrap;
  gap: 1rem 3rem;
  align-items: start;
  justify-content: space-between;
}

h2, dt {
  color: var(--muted-foreground);
  font-size: 0.8125rem;
  font-weight: 500;
}

h2, p, dl, dd { margin: 0; }

.amount {
  font-size: 1.25rem;
  font-weight: 600;
  font-variant-numeric: tabular-nums;
  white-space: nowrap;
}

.remark {
  color: var(--muted-foreground);
  font-size: 0.8125rem;
}

/* The height is fixed so that the form doesn't jump as readings go in. */
.total { min-height: 5.5rem; }

.total .amount {
  color: var(--primary-text);
  font-size: 2.75rem;
  letter-spacing: -0.02em;
  line-height: 3rem;
}

.total .amount span { font-size: 1.25rem; letter-spacing: 0; }
.total .unknown { color: var(--muted-foreground); font-size: 1.75rem; }

.rated { color: var(--muted-foreground); font-size: 0.875rem; }
.rated strong { color: var(--foreground); font-variant-numeric: tabular-nums; }

.figures {
  display: grid;
  grid-template-columns: repeat(4, auto);
  gap: 0.75rem 2.5rem;
}

@media screen and (max-width: 40rem) {
  .summary { gap: 0.5rem; }
  .figures { flex: 1 1 100%; grid-template-columns: 1fr 1fr; }
  .figures .amount { font-size: 1.0625rem; }
}
