.scores { display: grid; gap: 0.3rem; margin: 0; padding: 0 }
li { display: flex; align-items: center; gap: 0.7rem; margin: 0; padding: 0.3rem 0.75rem; border: 1.5px solid transparent; border-radius: var(--radius); background: color-mix(in oklab, var(--seat) 9%, var(--background)) }
li[aria-current=true] { border-color: var(--seat) }
.resigned .token, .resigned .score, .resigned .total { opacity: 0.45 }
.player { display: grid; flex: 1; min-width: 0; line-height: 1.3 }
.player strong { overflow: hidden; text-overflow: ellipsis; white-space: nowrap }
.player small { color: var(--muted-foreground) }
.crown { display: flex; font-size: 1.2rem }
.figure { display: grid; justify-items: end }
.label { color: var(--muted-foreground); font-size: 0.75rem; white-space: nowrap }
.score, .total { font-family: var(--font-heading); font-size: 1.6rem; font-weight: 700; white-space: nowrap }
.with-totals .figure { line-height: 1.1 }
.figure + .figure { min-width: 3.25rem; padding-inline-start: 0.7rem; border-inline-start: 1px solid var(--border) }
.later { color: var(--primary-text) }

@media (max-width: 52rem) {
  .scores { grid-template-columns: repeat(auto-fit, minmax(9.5rem, 1fr)) }
  li { gap: 0.4rem; padding: 0.1rem 0.5rem }
  li:not(.resigned) small { display: none }
  .score, .total { font-size: 1.2rem }

  /* Two figures need a phone's whole width, to leave room for a name. */
  .with-totals { grid-template-columns: repeat(auto-fit, minmax(min(18rem, 100%), 1fr)); gap: 0.2rem }
  .with-totals .figure { display: flex; align-items: baseline; justify-content: end; gap: 0.35rem }
  .figure + .figure { min-width: 4.25rem; padding-inline-start: 0.4rem }
}
