.welcome { display: grid; gap: 2rem 4rem; align-content: center; align-items: center; max-width: 62rem; min-height: 100dvh; margin-inline: auto; padding: 1.5rem }
.pitch { display: grid; gap: 1rem; justify-items: center; text-align: center }
.showpiece { width: min(24rem, 45vw) }
.showpiece :global(g) { --seat-tint: var(--seat) }
.showpiece :global(.primes) { stroke: var(--background); opacity: 0.9 }
h1 { margin: 0; font-size: clamp(1.75rem, 4vw, 2.6rem) }
p { max-width: 30rem; margin: 0; color: var(--muted-foreground); font-size: 1.05rem }

@media (min-width: 52rem) { .welcome { grid-template-columns: minmax(0, 1fr) 22rem } }
