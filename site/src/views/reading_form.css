form { display: grid; gap: 0.75rem; scroll-margin: 1rem; }
h2 { margin: 0; font-size: 1rem; }
p { margin: 0; font-size: 0.875rem; }
.hint { color: var(--muted-foreground); }

.segmented { display: flex; width: 100%; }
.segmented button { flex: 1 1 auto; }

.fields { display: grid; grid-template-columns: 1fr 1fr; gap: 0 0.625rem; align-items: end; }
.count { grid-template-columns: 1fr 1fr auto; min-width: 0; margin: 0; padding: 0; border: 0; }

legend {
  margin-bottom: 0.25rem;
  padding: 0;
  color: var(--muted-foreground);
  font-size: 0.8125rem;
  font-weight: 400;
}

/* The fields are large, for cold fingers. */
input[inputmode] {
  width: 100%;
  min-width: 0;
  height: 2.75rem;
  font-size: 1.125rem;
  font-variant-numeric: tabular-nums;
}

.backward { grid-column: 3; align-content: center; align-items: center; height: 2.75rem; }

.speed {
  padding: 0.375rem 0.75rem;
  border-radius: var(--radius);
  background: color-mix(in srgb, var(--water) 10%, transparent);
  color: var(--primary-text);
  font-variant-numeric: tabular-nums;
  font-weight: 500;
}

.buttons { display: flex; gap: 0.5rem; }
.buttons button { height: 2.75rem; }
.buttons .primary { flex: 1; }
