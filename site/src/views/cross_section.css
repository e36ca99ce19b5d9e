.cross-section {
  --shares-height: 6rem;
  --river-height: 13rem;
  --hatching: repeating-linear-gradient(135deg, var(--muted-foreground) 0 1.5px, var(--card) 1.5px 7px);

  margin: 0;
  print-color-adjust: exact;
}

.drawing {
  position: relative;
  height: calc(var(--shares-height) + 0.375rem + var(--tape-height) + var(--river-height));
  overflow: hidden;
  border-radius: 0 0 var(--radius) var(--radius);
  font-size: 0.75rem;
  font-variant-numeric: tabular-nums;
}

.shares, .river, .tape-row { position: absolute; left: 0; right: 0; }
.shares { top: 0; height: var(--shares-height); }
.river { bottom: 0; height: var(--river-height); }
.tape-row { bottom: var(--river-height); }
.overlay, .tape-row { pointer-events: none; }
.overlay > * { position: absolute; }

/* A strip is a column through the whole drawing, and the ground is drawn over its foot. */

.strip {
  --tint: var(--water);

  position: absolute;
  top: 0;
  bottom: 0;
  container-type: inline-size;
  cursor: pointer;
}

.strip.backward { --tint: var(--eddy); }
.strip.editing .water { box-shadow: inset 0 0 0 2px var(--foreground); }
.strip:hover, .strip.editing { background: color-mix(in srgb, var(--water) 10%, transparent); }

.water {
  position: absolute;
  inset: var(--surface) 0 0;
  border-right: 1px solid color-mix(in srgb, var(--card) 55%, transparent);
  background: color-mix(in oklab, var(--tint) calc(22% + var(--pace) * 78%), var(--card));
}

.backward .water {
  background: color-mix(in oklab, var(--tint) calc(45% + var(--pace) * 55%), var(--card));
}

.missing .water { background: var(--hatching); }

.bar {
  position: absolute;
  left: 0;
  right: 1px;
  min-height: 1px;
  border-radius: 2px;
  background: color-mix(in oklab, var(--tint) 50%, var(--card));
  transition: top 0.2s, height 0.2s;
}

.heavy .bar { background: var(--heavy); }

.bar span, .missing .shares :global(svg) {
  position: absolute;
  left: 50%;
  translate: -50%;
}

.bar span {
  bottom: 100%;
  color: var(--heavy-text);
  font-size: clamp(0.5625rem, 34cqw, 0.75rem);
  font-weight: 600;
}

.missing .shares :global(svg) { bottom: 0.75rem; color: var(--muted-foreground); font-size: 1rem; }

.zero, .limit { left: 0; right: 0; }
.zero { border-top: 1px solid var(--border); }
.limit { border-top: 1px dashed var(--heavy-text); }
.limit span { position: absolute; right: 0; bottom: 0; color: var(--heavy-text); }

.invitation {
  inset: var(--surface) 0 0;
  display: grid;
  place-content: center;
  margin: 0;
  background: color-mix(in oklab, var(--water) 10%, var(--card));
  color: var(--muted-foreground);
  font-size: 0.875rem;
}

.river > svg { width: 100%; height: 100%; }
.ground { fill: var(--ground); }

.bed {
  fill: none;
  stroke: var(--bed);
  stroke-width: 2;
  stroke-linejoin: round;
  vector-effect: non-scaling-stroke;
}

.meter {
  width: 5px;
  height: 5px;
  border-radius: 50%;
  background: white;
  box-shadow: 0 0 0 1px #0004;
  translate: -50% -50%;
}

.depth, .dry, .bank { color: var(--ground-text); }

.depth {
  left: 0.25rem;
  padding: 0 0.25rem;
  border-radius: 3px;
  background: var(--ground);
  translate: 0 -50%;
}

.dry { top: var(--surface); translate: -50% -30%; font-style: italic; }
.bank { bottom: 0.25rem; font-weight: 600; }
.bank.left { left: 0.5rem; }
.bank.right { right: 0.5rem; }

.pin {
  top: 1rem;
  height: calc(var(--surface) + 1rem);
  border-left: 2px solid var(--heavy);
  translate: -1px;
}

.pin button {
  position: absolute;
  display: grid;
  width: 1.25rem;
  height: 1.25rem;
  min-height: 0;
  place-content: center;
  padding: 0;
  border-radius: 50%;
  background: var(--heavy);
  box-shadow: 0 0 0 1.5px var(--card);
  color: #2b1500;
  pointer-events: auto;
  translate: calc(-50% - 1px) -55%;
}

.pin button:hover { scale: 1.15; }

.swatch.speeds {
  width: 2rem;
  background: linear-gradient(90deg, color-mix(in oklab, var(--water) 22%, var(--card)), var(--water));
}

.swatch.backward { background: var(--eddy); }
.swatch.missing { background: var(--hatching); }
.swatch.heavy { background: var(--heavy); }

/* A label that's wider than its strip would run into the next one. */
@container (max-width: 1.6rem) {
  .bar span { display: none; }
}

@media screen and (max-width: 40rem) {
  .cross-section { --shares-height: 4rem; --river-height: 9rem; }
  .meter { width: 3px; height: 3px; }
  .pin { top: 0.625rem; }
  .pin button { width: 0.625rem; height: 0.625rem; }
  .pin :global(svg) { display: none; }
}
