.fold { --plot-height: 19rem; display: grid; grid-template-columns: minmax(0, 1fr) 19rem; gap: 1rem }
.fold aside { grid-template-rows: 1fr; align-items: center; background: var(--night); color: var(--foreground) }
.caveat { overflow-wrap: anywhere }
.fold .caveat { font-size: 0.8rem }

.mode-choice { margin-bottom: 1rem }
.mode-choice select { width: auto; min-width: 0; max-width: 24rem }

.cursor { min-width: 1px; background: #8892a655 }

.fold footer { margin-top: 0.6rem }
.fold footer select { width: auto }

.trace { opacity: 0.35; stroke-width: 2.5; transition: transform 1.1s ease-in-out, opacity 0.4s }
.unfolded .trace { opacity: 0.9 }
svg:has(.picked) .trace:not(.picked) { opacity: 0.15 }
.trace.picked { opacity: 1; stroke-width: 5 }

/* The summary waits for the orbits to land before it comes back. */
.folded-only { transition: opacity 0.4s 0.9s }
.unfolded .folded-only { opacity: 0; transition: opacity 0.2s }

@media (prefers-reduced-motion) {
  .trace, .folded-only { transition: none }
}

.dial { width: 100%; max-width: 18rem; margin-inline: auto }
.dial .night { fill: var(--night) }
.dial .track { fill: none; stroke: #ffffff50; stroke-dasharray: 1 3 }
.dial .arc { fill: none; stroke-width: 13 }
.dial .entry { stroke: #eef1f8 }
.dial text { fill: #c5cde0; font-size: 9px; text-anchor: middle }
.satellite { fill: #fff; stroke: var(--night); stroke-width: 1.5 }
.satellite .wing { fill: #b9c6e4 }

.panel .heat-key { display: flex; align-items: center; gap: 0.5rem; color: var(--muted-foreground); font-size: 0.75rem }
.heat-key span {
  flex: 1;
  height: 0.35rem;
  border-radius: 1rem;
  background: linear-gradient(90deg, #2d5fc8, #7db9eb, #f5e8c8, #faa050, #d73c23);
}

.readout { display: grid; gap: 0.5rem; font-variant-numeric: tabular-nums; text-align: center }
.readout input { width: 100% }
.readout dl { display: grid; grid-template-columns: repeat(3, 1fr); gap: 0; margin: 0 }
.readout dl > div { display: block }
.readout p, .readout dt { color: var(--muted-foreground); font-size: 0.8rem }
.readout dd { margin: 0; font-size: 1.05rem; font-weight: 600 }
.readout dl.with-smoothed { grid-template-columns: repeat(4, 1fr) }
.readout .with-smoothed dd { font-size: 0.85rem }

.orbits tbody :is(td, th) { height: auto; padding-block: 0.2rem }
.orbits .heat-cell { width: 100%; min-width: 12rem }
.heat-strip { display: block; width: 100%; height: 1.25rem; border-radius: 3px; shape-rendering: crispEdges }

@media (max-width: 68rem) {
  .fold { --plot-height: 15rem; grid-template-columns: minmax(0, 1fr) }
}
