.plot { height: 17rem; cursor: crosshair; touch-action: pan-y }
.plot > * { pointer-events: none }

/* The slider overhangs by half its thumb at each end, so the thumb is under the count it picks. */
.chart :global(input) { display: block; max-width: none; margin: 0 }

.work { fill: var(--work); background: var(--work) }
polygon.work { opacity: 0.85 }
polyline { fill: none; stroke: var(--foreground); stroke-linejoin: round; vector-effect: non-scaling-stroke }
.finish { stroke-width: 2.5 }
.roomy { stroke-width: 1.5; stroke-dasharray: 5 4 }

.key { display: flex; align-items: center; gap: 0.5rem; font-size: 0.85rem; white-space: nowrap }
.dashes { width: 1.6rem; border-top: 2px dashed var(--foreground) }

.knee, .machine, .deadline, .marker { position: absolute; font-size: 0.78rem; white-space: nowrap }
:is(.knee, .machine, .deadline, .marker) span { position: absolute; padding: 0 0.4rem; border-radius: 4px }

.knee { top: 0; bottom: 0; border-left: 1px dotted var(--muted-foreground) }
.knee span { top: 0.2rem; color: var(--muted-foreground) }
.knee.flipped span { right: 0 }

.machine { top: 2rem; bottom: 0; border-left: 1.5px solid var(--primary-text); color: var(--primary-text) }
.machine span { bottom: 0.3rem; left: 0.25rem; background: var(--card); font-weight: 600 }

.deadline { left: 0; right: 0; border-top: 1.5px solid var(--destructive); color: var(--destructive) }
.deadline span { right: 0.2rem; bottom: 0.25rem; background: var(--card); font-weight: 600 }

.marker {
  z-index: 1;
  width: 13px;
  height: 13px;
  border: 2px solid var(--card);
  border-radius: 50%;
  background: var(--foreground);
  translate: -50% 50%;
}
.marker span {
  bottom: 0.9rem;
  left: 0.5rem;
  padding: 0.15rem 0.5rem;
  background: var(--foreground);
  color: var(--card);
  font-weight: 600;
}
.marker.flipped span { left: auto; right: 0.5rem }
.marker.above span { bottom: -0.45rem; left: 1rem }
.marker.above span::before { content: "↑ " }
.marker.hovered { z-index: 2; background: var(--muted-foreground) }
.marker.hovered span { background: var(--muted-foreground) }

/* On a phone the label would run into the deadline's. */
@media (width < 40rem) {
  .marker:not(.above) span { bottom: 2rem; left: -0.6rem }
  .marker.flipped:not(.above) span { left: auto; right: -0.6rem }
}
