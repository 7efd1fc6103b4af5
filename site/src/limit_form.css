.limit { padding-top: 1rem; border-top: 1px solid var(--border) }
.limit > * { margin: 0 }
h3 { font: 600 1rem var(--font-sans) }
