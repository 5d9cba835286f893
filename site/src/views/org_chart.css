.chart { position: relative; flex: 1; min-height: 0 }
@media (max-width: 55.99rem) { .chart { flex: none; height: 60vh } }

.line { fill: none; stroke: var(--input); stroke-width: 1.2; stroke-linejoin: round }

rect { fill: var(--tint); stroke: color-mix(in oklab, var(--ink) 30%, var(--tint)); transition: fill 400ms }
circle { fill: var(--card) }
.initials { fill: var(--ink); font-size: 12px; font-weight: 700; text-anchor: middle }
.heading { fill: var(--foreground); font-size: 13px; font-weight: 600 }
.caption { fill: var(--ink); font-size: 11.5px }

.vacant rect { fill: var(--background); stroke: var(--ink); stroke-dasharray: 5 4 }
.vacant circle { fill: var(--tint) }
.vacant .caption { fill: var(--warning); font-weight: 600 }
.changed rect { filter: drop-shadow(0 0 5px var(--era)) }

.seat a:hover, .seat a:focus-visible { outline: none; text-decoration: none }
a:hover rect { stroke: var(--ink) }
.open rect, a:focus-visible rect { stroke: var(--ink); stroke-width: 2.5 }

@media (prefers-reduced-motion: no-preference) {
  .glides { transition: transform 400ms ease }
  .line { transition: d 400ms ease }
  .seat, .line { animation: appear 400ms }
}

@keyframes appear { from { opacity: 0 } }
