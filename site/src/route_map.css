figure { --ground: color-mix(in srgb, #e08a2e 13%, var(--card)); margin: 0 }

svg {
  width: 100%;
  max-height: 22rem;
  border-radius: var(--radius);
  background:
    radial-gradient(color-mix(in srgb, var(--primary) 22%, transparent) 1px, transparent 1.5px)
      0 0 / 20px 20px,
    var(--ground);
}

line { stroke-linecap: round }
.listed { stroke: var(--muted-foreground); stroke-width: 1.5; stroke-dasharray: 3 6 }
.flown { stroke: var(--primary); stroke-width: 3.5 }

text { font-size: 14px; font-weight: 700; text-anchor: middle; dominant-baseline: central }

.length {
  fill: var(--foreground);
  stroke: var(--ground);
  stroke-width: 8;
  stroke-linejoin: round;
  paint-order: stroke;
  font-weight: 500;
}

.place circle { fill: var(--card); stroke: var(--muted-foreground); stroke-width: 1.5 }
.place text { fill: var(--muted-foreground) }
.place.confirmed circle { fill: var(--primary); stroke: var(--primary) }
.place.confirmed text { fill: var(--primary-foreground) }
.place.base circle { fill: var(--foreground); stroke: none }
.place.base text { fill: var(--background) }

ol { display: flex; flex-wrap: wrap; gap: 0.375rem 1rem; margin: 0; padding: 0; list-style: none }
li { margin: 0 }

/* The whole drawing shrinks on a phone, so its lettering has to grow. */
@media (max-width: 30rem) {
  text { font-size: 21px }
  .place circle { r: 16px }
}
