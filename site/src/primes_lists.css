h2 small { font-weight: 400 }
.chips { display: flex; flex-wrap: wrap; gap: 0.3rem; margin: 0.25rem -2px 0; padding: 2px }
.chip { flex: none; width: auto; min-width: 2.75rem; padding: 0.15rem 0.55rem; border: 1px solid var(--land-ink); border-radius: 1rem; background: var(--card); text-align: center }
.chip:hover, .chip[aria-pressed=true] { box-shadow: 0 0 0 1.5px var(--foreground) }
.claimed { border-color: var(--seat); background: var(--seat-tint) }
.unplayed { border-style: dashed; background: none }

/* On a phone, one row keeps the board and the button that claims on the same screen. */
@media (max-width: 52rem) {
  .chips:not(.history) { flex-wrap: nowrap; overflow-x: auto }
  .chip { padding-block: 0.4rem }
}
