.timeline {
  background: var(--card);
  border: 1px solid var(--border);
  border-radius: var(--radius);
  padding-bottom: 0.75rem;
  font-variant-numeric: tabular-nums;
}

h2 { margin: 0; padding: 0.9rem 1rem 0.3rem; font-size: 1.1rem; }

.lane {
  display: grid;
  grid-template-columns: 9.5rem minmax(0, 1fr) 6.5rem;
  column-gap: 0.75rem;
  align-items: center;
  padding: 0 1rem;
}

.name { display: grid; justify-items: start; min-width: 0; line-height: 1.3; overflow-wrap: anywhere; }
small, .figure { font-size: 0.8rem; }
small:not(.danger) { color: var(--muted-foreground); }
.figure { text-align: end; line-height: 1.15; overflow-wrap: anywhere; }
.danger { font-weight: 600; }

.ruler {
  position: sticky;
  top: 0;
  z-index: 2;
  padding-block: 0.5rem;
  background: var(--card);
  border-bottom: 1px solid var(--border);
  border-radius: var(--radius) var(--radius) 0 0;
}

.cursor-totals span { display: block; }
.scale { position: relative; padding-bottom: 1.2rem; }
.scale input { display: block; width: 100%; margin: 0; }

.tick {
  position: absolute;
  bottom: -0.2rem;
  padding-left: 0.25rem;
  border-left: 1px solid var(--input);
  color: var(--muted-foreground);
  font-size: 0.72rem;
  white-space: nowrap;
}

.track { position: relative; align-self: stretch; cursor: crosshair; }
.track > * { position: absolute; top: 0; bottom: 0; }
.place { margin-bottom: 0.4rem; break-inside: avoid; }
.place .track { min-height: 3.25rem; border-bottom: 1px solid var(--input); }
.place .track:has(.over) { min-height: 5.5rem; }
.past { background: var(--secondary); }
.rule { border-left: 1px solid var(--border); }
.over { background: color-mix(in srgb, var(--destructive) 22%, transparent); border-top: 3px solid var(--destructive); }

.cursor {
  min-width: 2px;
  background: color-mix(in srgb, var(--primary-text) 14%, transparent);
  border-inline: 1px solid color-mix(in srgb, var(--primary-text) 55%, transparent);
  pointer-events: none;
}

.track > svg { width: 100%; height: 100%; overflow: visible; }
path { fill: var(--cargo); shape-rendering: crispEdges; }

.limit {
  stroke: var(--input);
  stroke-dasharray: 5 3;
  vector-effect: non-scaling-stroke;
  pointer-events: none;
}

.over ~ svg .limit { stroke: var(--destructive); stroke-width: 1.5; }

.legend { display: flex; flex-wrap: wrap; gap: 0.1rem 0.9rem; max-height: 6.6rem; overflow-y: auto; padding: 0.6rem 1rem 0; font-size: 0.8rem; }
h2 small { margin-inline-start: 0.7rem; font-family: var(--font-sans); font-weight: 400; letter-spacing: 0; }
path, .stay { transition: opacity 120ms; }
.dimmed { opacity: 0.18; }

.journey { font-size: 0.9rem; break-inside: avoid; }
.journey .track { min-height: 2.7rem; }

.track > .stay {
  top: 0.55rem;
  bottom: 0.55rem;
  container-type: inline-size;
  display: flex;
  align-items: center;
  justify-content: center;
  gap: 0.15rem;
  overflow: hidden;
  background: repeating-linear-gradient(135deg, color-mix(in srgb, var(--cargo) 32%, var(--card)) 0 3px, var(--card) 3px 6px);
  font-size: 0.7rem;
  white-space: nowrap;
}

.track > .aboard { border-radius: 4px; background: color-mix(in srgb, var(--cargo) 58%, var(--card)); box-shadow: inset 0 0 0 1px var(--cargo); }
.stay span { overflow: hidden; text-overflow: ellipsis; }

@container (max-width: 2.8rem) {
  .stay span { opacity: 0; }
}

@media (max-width: 44rem) {
  .lane { grid-template-columns: minmax(0, 1fr) auto; }
  .name { display: flex; flex-wrap: wrap; align-items: baseline; column-gap: 0.5rem; padding-block: 0.3rem; }
  .track, .scale { grid-area: 2 / 1 / 3 / 3; }
  .cursor-totals span { display: inline; }
  .ruler .figure, .tick:nth-of-type(even) { display: none; }
}
