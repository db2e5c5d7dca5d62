ul { display: flex; flex-wrap: wrap; justify-content: center; gap: 0.25rem 0.75rem; margin: 0.5rem 0 0; padding: 0 }
li { display: flex; align-items: center; gap: 0.25rem; margin: 0; color: var(--muted-foreground); font-size: 0.75rem }
.swatch { width: 0.8rem; height: 0.8rem; border-radius: 3px }
.free { border: 1px solid var(--land-ink); border-radius: 50%; background: var(--card) }
.owned { background: var(--seat-tint) }
.largest { background: var(--seat) }
.tied { background: var(--hatching), var(--land) }
.latest { border: 2.5px solid var(--foreground); border-radius: 50% }
