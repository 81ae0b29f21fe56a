.plot {
  display: grid;
  grid-template-columns: 2.6rem minmax(0, 1fr);
  grid-template-rows: 1.2rem var(--plot-height, 19rem) auto auto;
  padding-right: 0.5rem;
}

.x-title, .y-title, .x-labels, .y-labels, .legend, .strip {
  color: var(--muted-foreground);
  font-size: 0.75rem;
  font-variant-numeric: tabular-nums;
}
.y-title { grid-column: 1 / -1 }
.x-title { grid-column: 2; text-align: center }
.x-labels { grid-column: 2; height: 1.4rem }
.x-labels, .y-labels, .area { position: relative }
.x-labels span { position: absolute; top: 0.2rem; translate: -50% 0; white-space: nowrap }
.y-labels span { position: absolute; right: 0.5rem; translate: 0 50% }

.area { box-shadow: 0 1px var(--muted-foreground); touch-action: pan-y; user-select: none }
.area > svg { position: absolute; inset: 0; width: 100%; height: 100% }
.area svg *, .tile svg * { vector-effect: non-scaling-stroke; stroke-linejoin: round }

.strip { position: absolute; inset-block: 0; overflow: hidden; line-height: 2; text-indent: 0.5rem; white-space: nowrap }
.shadow { background: light-dark(#e4e9f6, #090e1c) }
.sunlight { background: light-dark(#fffaf0, #1f2230) }
.masked { background: var(--flag); opacity: 0.12 }
.hatched { background: var(--hatching) }

.rule { stroke: #8892a633 }
.band { fill: var(--curve); fill-opacity: 0.22 }
.median { fill: none; stroke: var(--curve); stroke-width: 2.5 }
.model { fill: none; stroke: var(--foreground); stroke-width: 1.5; stroke-dasharray: 5 4 }

.legend { display: flex; flex-wrap: wrap; gap: 0.25rem 1.1rem; margin: 0; padding: 0; list-style: none }
.legend li { display: flex; align-items: center; gap: 0.4rem; margin: 0 }
.legend li::before { content: ""; width: 1.1rem; height: 0.7rem }
.legend .key-median::before { height: 3px; background: var(--curve) }
.legend .key-model::before { height: 0; border-top: 2px dashed var(--foreground) }
.legend .key-band::before { background: var(--curve); opacity: 0.25 }
.legend .key-dot::before { width: 0.45rem; height: 0.45rem; border-radius: 50%; background: var(--cool) }
.legend .key-dot.flagged::before { background: var(--flag) }
.legend .key-hatched::before { background: var(--hatching); outline: 1px solid var(--border) }

.dots { fill: none; stroke: var(--cool); stroke-width: 3; stroke-linecap: round; vector-effect: non-scaling-stroke }
.dots.points { stroke: var(--curve); stroke-width: 8 }
.dots.flagged { stroke: var(--flag); stroke-width: 5 }

.lanes { display: grid; grid-template-columns: fit-content(28%) minmax(0, 1fr); gap: 0.3rem 1rem; padding-right: 0.5rem }
.lanes > svg { width: 100%; height: 1.5rem; overflow: visible; border-radius: 4px; background: var(--ground) }
.lanes .dots { stroke-width: 10 }
.lane-title { overflow: hidden; font-size: 0.85rem; text-overflow: ellipsis; white-space: nowrap }
