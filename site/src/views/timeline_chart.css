.plot > * { pointer-events: none }
.lanes { cursor: crosshair }
.caption { border: 0 }

.jobs path { fill: var(--stage); shape-rendering: crispEdges }
.jobs.has-gaps path {
  stroke: var(--card);
  stroke-width: 0.8;
  shape-rendering: auto;
  vector-effect: non-scaling-stroke;
}

.memory { height: 3.2rem; margin-top: 0.9rem }
.memory .y-mark:not(.caption) { z-index: 1; border-top: 1px dashed var(--muted-foreground) }
.memory path { fill: light-dark(#f6c3a4, #80492a) }

.deadline { position: absolute; top: -0.9rem; bottom: 0; border-left: 2px solid var(--destructive) }
.deadline span {
  position: absolute;
  top: -0.25rem;
  right: 0.35rem;
  color: var(--destructive);
  font-size: 0.75rem;
  font-weight: 600;
}

.readout { position: absolute; z-index: 2; top: 0; bottom: 0; border-left: 1px solid var(--foreground) }
.readout > div {
  position: absolute;
  left: 0.7rem;
  display: grid;
  padding: 0.35rem 0.6rem;
  border-radius: 6px;
  background: var(--foreground);
  color: var(--card);
  font-size: 0.78rem;
  white-space: nowrap;
  translate: 0 -50%;
}
.readout.flipped > div { left: auto; right: 0.7rem }
.lanes:not(:focus-visible) .readout small { display: none }
