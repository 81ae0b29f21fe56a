html, body { background: var(--ground) }

main {
  max-width: 88rem;
  margin-inline: auto;
  padding: 1.25rem var(--gutter) 3rem;
}

h2 { margin: 0; font-size: 1.1rem; overflow-wrap: anywhere }

.panel {
  display: grid;
  grid-template-columns: minmax(0, 1fr);
  align-content: start;
  gap: 0.85rem;
  padding: 1.1rem clamp(0.75rem, 2vw, 1.25rem);
  border: 1px solid var(--border);
  border-radius: 12px;
  background: var(--card);
}
.panel > header { display: flex; flex-wrap: wrap; align-items: center; gap: 0.6rem 1.1rem }
.panel > header > :first-child { flex: 1 1 11rem; margin-inline-end: auto }
.panel p { max-width: 52rem; margin: 0; font-size: 0.9rem }
.made-up { overflow-wrap: anywhere }
label.sentence { display: flex; align-items: center; gap: 0.5rem }
.sentence input { display: inline-block; width: 4rem; text-align: center }
.sentence.wide input { width: 7.5rem }

.by-sensor { display: grid; grid-template-columns: 11rem minmax(0, 1fr); gap: 1rem; align-items: start }
.detail { display: grid; grid-template-columns: minmax(0, 1fr); gap: 1rem }
.sensors {
  position: sticky;
  top: 1rem;
  display: grid;
  grid-auto-rows: max-content;
  gap: 0.5rem;
  max-height: calc(100dvh - 2rem);
  overflow: auto;
}

.tile {
  display: grid;
  grid-template-columns: minmax(0, 1fr);
  gap: 0.15rem;
  padding: 0.6rem 0.75rem;
  border: 1px solid var(--border);
  border-radius: 10px;
  background: var(--card);
  text-align: start;
}
.tile:hover { border-color: var(--muted-foreground) }
.tile[aria-pressed="true"] { border-color: var(--curve); box-shadow: inset 0 0 0 1px var(--curve) }
.tile strong { overflow: hidden; font-size: 0.85rem; text-overflow: ellipsis; white-space: nowrap }
.tile small { color: var(--muted-foreground); font-size: 0.75rem }
.tile svg { width: 100%; height: 2.25rem }
.tile .median { stroke-width: 1.5 }

@media (max-width: 48rem) {
  .by-sensor { grid-template-columns: minmax(0, 1fr) }
  .sensors { position: static; grid-auto-flow: column; grid-auto-columns: 9.5rem }
}
