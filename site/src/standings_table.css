.standings { display: grid; grid-template-columns: minmax(0, 1fr); gap: 0.25rem }
h2 small { font-weight: 400 }
.entrant { display: flex; align-items: center; gap: 0.4rem }
.name { display: grid }
.name > * { overflow: hidden; text-overflow: ellipsis; white-space: nowrap }

/* The names give way, so that every number stays in view on a phone. */
.standings :global(th), .standings :global(td) { padding-inline: 0.5rem }
.standings :global(td:first-child) { width: 100%; max-width: 0 }
