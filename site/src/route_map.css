.route { --lane-height: 1.6rem; display: grid; gap: 0.5rem; padding-block: 0.9rem 0.6rem }
.route > header { display: flex; flex-wrap: wrap; align-items: center; justify-content: space-between; gap: 0.25rem 1rem; margin: 0 }
.verdict { display: flex; align-items: center; gap: 0.5rem; margin: 0 }
.verdict small { flex: none }
.verdict .badge { flex: initial; white-space: normal }

.map { container-type: inline-size; display: grid; grid-template-columns: 4.4rem minmax(0, 1fr); row-gap: 0.75rem }
.lanes span {
  display: block; overflow: hidden; text-overflow: ellipsis; white-space: nowrap;
  color: color-mix(in oklab, var(--source) 65%, var(--foreground)); font-size: 0.75rem; font-weight: 600; line-height: var(--lane-height);
}

ol { display: grid; grid-template-columns: repeat(var(--columns), minmax(0, 1fr)); margin: 0; padding: 0; list-style: none }
.stop { position: relative; margin: 0; text-align: center }
.stop .sr-only { top: 0 }  /* Below the name, it would stick out of the map. */

/* A hairline runs along the middle of each lane. */
.track {
  position: relative; height: calc(var(--lane-count) * var(--lane-height));
  background: linear-gradient(transparent calc(50% - 1px), var(--border) 0 50%, transparent 0) 0 0 / 100% var(--lane-height);
}

.link { position: absolute; top: 0; left: -50%; width: 100%; height: 100%; max-width: none }
.stop:first-child .link { left: 0; width: 50% }  /* It comes from the end of the row above. */
.link path { fill: none; stroke: var(--source); stroke-width: 4; vector-effect: non-scaling-stroke }
.switch path { stroke: var(--switch); stroke-width: 2.5; stroke-dasharray: 5 3 }

.dot {
  position: absolute; z-index: 1; left: 50%; top: calc((var(--lane) + 0.5) * var(--lane-height));
  width: 1rem; height: 1rem; translate: -50% -50%;
  border: 3px solid var(--source); border-radius: 50%; background: var(--source);
  transition: top 0.25s;
}
.from-chosen .dot { background: var(--card) }
.previewed .dot { border-color: var(--primary); background: var(--primary); box-shadow: 0 0 0 4px color-mix(in oklab, var(--primary) 25%, transparent) }

.name { display: block; padding: 0.2rem 0.3rem; font-size: 0.75rem; line-height: 1.2; font-weight: 600 }
.from-chosen .name { color: var(--muted-foreground); font-weight: 400 }
.previewed .name { color: var(--primary-text); font-weight: 600 }

@media (prefers-reduced-motion: reduce) { .dot { transition: none } }

/* Where the stops are close together, the names run downward. */
@media (max-width: 40rem) {
  .name { display: inline-block; padding: 0.25rem 0 0; writing-mode: vertical-rl; text-align: start }
}
@container (max-width: 46rem) {
  .crowded .name { display: inline-block; padding: 0.25rem 0 0; writing-mode: vertical-rl; text-align: start }
}
