svg { display: block; width: 100%; height: auto }
.land { fill: var(--land) }
.owned { fill: var(--seat-tint) }
.largest { fill: var(--seat) }
.primes { stroke: var(--foreground); stroke-width: 3; stroke-linecap: round; opacity: 0.45 }
