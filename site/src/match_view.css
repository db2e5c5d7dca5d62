.match { display: grid; gap: 1rem; width: 100%; max-width: 75rem; margin-inline: auto; padding: 1rem 0.75rem 2rem }
.summary, .details { display: grid; gap: 0.85rem; align-content: start; min-width: 0 }
h1 { font-size: 1.4rem }
.headline { color: var(--foreground); font-size: 1.05rem }
.headline.mine { color: var(--primary-text); font-weight: 700 }
.round { margin-block: -0.4rem }
.summary hgroup { display: flex; flex-wrap: wrap; align-items: baseline; justify-content: space-between; gap: 0 1rem }
.details > :global(*) { min-width: 0 }
.inspector { padding: 1rem }
.inspector > p { margin: 0 }

/* The board is as large as it can be while all of it is in the window. */
@media (min-width: 52rem) {
  .match { grid-template: "map summary" auto "map details" 1fr / minmax(0, 1fr) 23rem; column-gap: 2.5rem; padding: 1.25rem 2rem }
  .summary { grid-area: summary }
  .details { grid-area: details }
  .map { position: sticky; top: 4.5rem; grid-area: map; place-self: start center; width: min(100%, max(31rem, 100dvh - 8rem)) }
}
