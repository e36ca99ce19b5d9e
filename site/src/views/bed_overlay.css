figure { margin: 0; print-color-adjust: exact; }

.drawing {
  position: relative;
  height: clamp(11rem, 24vw, 17rem);
  overflow: hidden;
  border-radius: 0 0 var(--radius) var(--radius);
}

svg { display: block; width: 100%; height: 100%; }
polyline { fill: none; stroke-linejoin: round; vector-effect: non-scaling-stroke; }

.water { fill: color-mix(in oklab, var(--water) 30%, var(--card)); }
.ground { fill: var(--ground); }
.fill { fill: var(--fill); background: var(--fill); }
.scour { fill: var(--scour); background: var(--scour); }
polyline.after { stroke: var(--bed); stroke-width: 2; }
polyline.before { stroke: var(--foreground); stroke-dasharray: 5 4; stroke-width: 1.5; }

.swatch.after, .swatch.before { width: 1.25rem; height: 0; border-radius: 0; }
.swatch.after { border-top: 2px solid var(--bed); }
.swatch.before { border-top: 2px dashed var(--foreground); }

.height, .bank { position: absolute; left: 0.5rem; color: var(--ground-text); font-size: 0.75rem; }

.height {
  left: 0.25rem;
  padding: 0 0.25rem;
  border-radius: 3px;
  background: var(--ground);
  translate: 0 -50%;
}

.bank { bottom: 0.25rem; font-weight: 600; }
.bank.right { right: 0.5rem; left: auto; }
.alert { margin: 0.75rem 0 0; }
