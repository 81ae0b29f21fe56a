.paste {
  --code-min-height: 14rem;
  --code-max-height: 24rem;
  display: grid;
  grid-template-columns: 17rem minmax(0, 1fr);
  gap: 1rem;
  align-items: start;
}

.sources { display: grid; gap: 0.5rem }
.sources h2 { color: var(--muted-foreground); font-size: 0.85rem }
.sources h2:not(:first-child) { margin-top: 0.75rem }
.sources .row > * { flex: 1 }

.dump-name { max-width: 18rem; font-weight: 600 }
.problems { display: grid; gap: 0.2rem; margin: 0; list-style: none; overflow-wrap: anywhere }

@media (max-width: 48rem) {
  .paste { grid-template-columns: minmax(0, 1fr) }
}
