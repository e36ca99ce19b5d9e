figure {
  display: grid;
  margin: 0;
  color: var(--muted-foreground);
  font-size: 0.75rem;
  print-color-adjust: exact;
}

.axis-name.across { justify-self: end; }

.chart {
  position: relative;
  height: clamp(13rem, 24vw, 20rem);
  margin: 0.5rem 0 1.375rem 2.75rem;
  border: solid var(--muted-foreground);
  border-width: 0 0 1px 1px;
}

.chart > * { position: absolute; }

.band, .level-tick { left: 0; right: 0; }
.band, .swatch.similar { background: color-mix(in srgb, var(--water) 16%, transparent); }
.level-tick { border-top: 1px solid var(--border); }
.level-tick span { position: absolute; right: calc(100% + 0.375rem); translate: 0 -50%; }
.flow-tick { top: calc(100% + 0.25rem); translate: -50%; }

svg { width: 100%; height: 100%; }

polyline {
  fill: none;
  stroke: var(--foreground);
  stroke-dasharray: 5 4;
  stroke-width: 1.5;
  vector-effect: non-scaling-stroke;
}

.dot { width: 0.75rem; height: 0.75rem; box-shadow: 0 0 0 1.5px var(--card); translate: -50% -50%; }
.dot, .swatch:not(.similar) { border-radius: 50%; }
.dot, .other { background: color-mix(in srgb, var(--muted-foreground) 55%, var(--card)); }
.earlier { background: var(--foreground); }
.now { background: var(--water); }
.dot.now { width: 1rem; height: 1rem; }

.stroke { display: inline-block; width: 1rem; margin-right: 0.375rem; vertical-align: middle; }
.stroke { border-top: 1.5px dashed var(--foreground); }
.level { border-top: 1.5px solid var(--water); }
