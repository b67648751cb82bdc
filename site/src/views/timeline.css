.timeline {
  background: var(--card);
  border: 1px solid var(--border);
  border-radius: var(--radius);
  padding-bottom: 0.75rem;
  font-variant-numeric: tabular-nums;
}

h2 { margin: 0; padding: 0.9rem 1rem 0.3rem; font-size: 1.1rem; }

.lane {
  display: grid;
  grid-template-columns: 9.5rem minmax(0, 1fr) 6.5rem;
  column-gap: 0.75rem;
  align-items: center;
  padding: 0 1rem;
}

.name { display: grid; justify-items: start; min-width: 0; line-height: 1.3; overflow-wrap: anywhere; }
small, .figure { font-size: 0.8rem; }
small:not(.danger) { color: var(--muted-foreground); }
.figure { text-align: end; line-height: 1.15; overflow-wrap: anywhere; }
.danger { font-weight: 600; }

.ruler {
  position: sticky;
  top: 0;
  z-index: 2;
  padding-block: 0.5rem;
  background: var(--card);
  border-bottom: 1px solid var(--border);
  border-radius: var(--radius) var(--radius) 0 0;
}

.cursor-totals span { display: block; }
.scale { position: relative; padding-bottom: 1.2rem; }
.scale input { display: block; width: 100%; margin: 0; }

.tick {
  position: absolute;
  bottom: -0.2rem;
  padding-left: 0.25rem;
  border-left: 1px solid var(--input);
  color: var(--muted-foreground);
  font-size: 0.72rem;
  white-space: nowrap;
}

.track { position: relative; align-self: stretch; cursor: crosshair; }
.track > * { position: absolute; top: 0; bottom: 0; }
.place { margin-bottom: 0.4rem; break-inside: avoid; }
.place .track { min-height: 3.25rem; border-bottom: 1px solid var(--input); }
.place .track:has(.over) { min-height: 5.5rem; }
.past { background: var(--secondary); }
.rule { border-left: 1px solid var(--border); }
.over { background: color-mix(in srgb, var(--destructive) 22%, transparent); border-top: 3px solid var(--destructive); }

.cursor {
  min-width: 2px;
  background: color-mix(in srgb, var(--primary-text) 14%, transparent);
  border-inline: 1px solid color-mix(in srgb, var(--primary-text) 55%, transparent);
  pointer-events: none;
}

.track > svg { width: 100%; height: 100%; overflow: visible; }
path { fill: var(--cargo); shape-rendering: crispEdges; }

.limit {
  stroke: var(--destructive);
  stroke-dasharray: 5 3;
  vector-effect: non-scaling-stroke;
  pointer-events: none;
}

@media (max-width: 44rem) {
  .lane { grid-template-columns: minmax(0, 1fr) auto; }
  .name { display: flex; flex-wrap: wrap; align-items: baseline; column-gap: 0.5rem; padding-block: 0.3rem; }
  .track, .scale { grid-area: 2 / 1 / 3 / 3; }
  .cursor-totals span { display: inline; }
  .ruler .figure, .tick:nth-of-type(even) { display: none; }
}
