@import "stet/look";

@palette { color: #0f6e8c }

:root {
  --water: light-dark(#1479a8, #45b3e6);
  --eddy: light-dark(#8a4fc7, #b98af0);
  --heavy: light-dark(#ea8a2a, #e8953f);
  --heavy-text: light-dark(#a34d00, #f5b06b);
  --ground: light-dark(#e6d9bd, #3f382a);
  --ground-text: light-dark(#66552f, #d2c39f);
  --fill: light-dark(#d9892b, #d9953f);
  --scour: light-dark(#c2415d, #f07f98);
  --tape-height: 1.375rem;
  --bed: light-dark(#7d683c, #b5a274);
}

.legend {
  display: flex;
  flex-wrap: wrap;
  gap: 0.25rem 1.25rem;
  margin-top: 0.625rem;
  color: var(--muted-foreground);
  font-size: 0.75rem;
}

.legend > span:has(.swatch) { display: inline-flex; gap: 0.375rem; align-items: center; }
.swatch { width: 0.75rem; height: 0.75rem; border-radius: 2px; print-color-adjust: exact; }

.setting {
  display: flex;
  gap: 0.5rem;
  align-items: center;
  color: var(--muted-foreground);
  font-weight: 400;
  white-space: nowrap;
}

.setting select { width: auto; }
