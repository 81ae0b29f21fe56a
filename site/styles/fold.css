.fold { --plot-height: 20rem; display: grid; grid-template-columns: minmax(0, 1fr) 19rem; gap: 1rem }
.fold aside { align-content: space-between; background: var(--night); color: var(--foreground) }
.fold .caveat { font-size: 0.8rem }

.cursor { min-width: 1px; background: #8892a655 }

.readout { display: grid; gap: 0.5rem; font-variant-numeric: tabular-nums; text-align: center }
.readout input { width: 100% }
.readout dl { display: grid; grid-template-columns: repeat(3, 1fr); gap: 0; margin: 0 }
.readout dl > div { display: block }
.readout p, .readout dt { color: var(--muted-foreground); font-size: 0.8rem }
.readout dd { margin: 0; font-size: 1.05rem; font-weight: 600 }

@media (max-width: 68rem) {
  .fold { --plot-height: 15rem; grid-template-columns: minmax(0, 1fr) }
}
