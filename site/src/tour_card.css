.tour-card {
  position: relative;
  display: grid;
  grid-template-columns: auto 1fr fit-content(40%);
  gap: 1rem 1.25rem;
  align-items: center;
}

.tour-card:hover { border-color: var(--primary) }

h3 { margin: 0; font-size: 1.25rem }
h3 a { color: inherit; text-decoration: none }
h3 a::after { content: ""; position: absolute; inset: 0 }

.leaf {
  display: grid;
  align-self: start;
  width: 4rem;
  padding-block: 0.5rem;
  border-radius: var(--radius);
  background: color-mix(in srgb, var(--primary) 12%, transparent);
  color: var(--primary-text);
  font-size: 0.75rem;
  text-align: center;
  text-transform: uppercase;
}

.leaf b { font: 700 1.75rem / 1.15 var(--font-heading) }

.about { display: grid; gap: 0.5rem }

.stops {
  display: flex;
  flex-wrap: wrap;
  gap: 0.375rem 1rem;
  margin: 0;
  padding: 0;
  list-style: none;
}

.stops li { display: flex; gap: 0.375rem; align-items: center; margin: 0 }

.figures { display: grid; gap: 0.75rem; text-align: end }
.figures p { display: grid; font-size: 0.875rem }
.figures strong { font-size: 1.5rem; font-variant-numeric: tabular-nums }

@media (max-width: 44rem) {
  .tour-card { grid-template-columns: auto 1fr }
  .figures { grid-column: 1 / -1; padding-top: 0.75rem; border-top: 1px solid var(--border); text-align: start }
}
