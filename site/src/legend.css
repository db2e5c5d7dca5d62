ul { display: flex; flex-wrap: wrap; justify-content: center; gap: 0.25rem 1rem; margin: 0.5rem 0 0; padding: 0 }
li { display: flex; align-items: center; gap: 0.35rem; margin: 0; color: var(--muted-foreground); font-size: 0.8rem }
.swatch { width: 0.9rem; height: 0.9rem; border-radius: 3px }
.free { border: 1px solid var(--land-ink); border-radius: 50%; background: var(--card) }
.owned { background: var(--seat-tint) }
.largest { background: var(--seat) }
.tied { background: var(--hatching), var(--land) }
