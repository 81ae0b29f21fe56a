.paste {
  --code-min-height: 14rem;
  --code-max-height: 24rem;
  display: grid;
  grid-template-columns: 18rem minmax(0, 1fr);
  gap: 1rem;
  align-items: start;
}

.sources { display: grid; gap: 0.5rem }
.sources h2 { color: var(--muted-foreground); font-size: 0.85rem }
.sources h2:not(:first-child) { margin-top: 0.75rem }
.sources .drop-zone {
  display: grid;
  grid-template-columns: 1fr 1fr;
  gap: 0.5rem;
  padding: 0.6rem;
  border: 1px dashed var(--muted-foreground);
  border-radius: 10px;
}
.sources .drop-zone small { grid-column: 1 / -1; text-align: center }

.dump-name { max-width: 18rem; font-weight: 600 }
.problems { display: grid; gap: 0.2rem; margin: 0; list-style: none; overflow-wrap: anywhere }

@media (max-width: 48rem) {
  .paste { grid-template-columns: minmax(0, 1fr) }
}
