.offer { border-top: 4px solid var(--primary) }
h3 { font: 600 0.875rem var(--font-sans) }

.price { display: flex; flex-wrap: wrap; gap: 0 1rem; align-items: baseline }
.price strong { font-size: 2.5rem; line-height: 1.15; font-variant-numeric: tabular-nums }

.bars {
  display: grid;
  grid-template-columns: auto 1fr auto;
  gap: 0.375rem 0.75rem;
  align-items: center;
  font-size: 0.875rem;
}

.bars > * { margin: 0 }
.bars .number { text-align: end }
.bar { display: block; height: 0.75rem; border-radius: 0.25rem; background: var(--input) }
.bar.shared { background: var(--primary) }
