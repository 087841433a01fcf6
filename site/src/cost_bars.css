.cost-bars {
  display: grid;
  grid-template-columns: auto 1fr auto;
  gap: 0.4rem 0.75rem;
  align-content: start;
  align-items: center;
  print-color-adjust: exact;
}
.cost-bars > span { color: var(--muted-foreground) }
.cost-bars > b { text-align: end; font-variant-numeric: tabular-nums }

.track { display: flex; height: 1.25rem }
.bar:first-child { border-start-start-radius: 4px; border-end-start-radius: 4px }
.bar:last-child { border-start-end-radius: 4px; border-end-end-radius: 4px }
.bar { min-width: 3px }
.bar.today { background: color-mix(in oklab, var(--muted-foreground) 45%, transparent) }
.bar.rent, .key.rent::before { background: var(--primary) }
.bar.owed, .key.owed::before { background: var(--muted-foreground) }
.bar.contribution, .key.contribution::before { background: var(--ochre) }

/* The downsizer's stripes are the part of their rent that they don't pay themselves. */
.downsizer .bar.contribution, .downsizer .key.contribution::before {
  background: repeating-linear-gradient(135deg, var(--ochre) 0 3px, var(--ochre-wash) 3px 6px);
}

.sum { grid-column: 1 / -1; display: flex; flex-wrap: wrap; gap: 0 1rem; margin: 0; font-size: 0.875em }
.key { color: var(--muted-foreground) }
.key::before { content: ""; display: inline-block; width: 0.7em; height: 0.7em; margin-inline-end: 0.4em; border-radius: 2px }
