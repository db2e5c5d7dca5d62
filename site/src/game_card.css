.cards { display: grid; grid-template-columns: repeat(auto-fill, minmax(min(21rem, 100%), 1fr)); gap: 1rem; padding: 0; list-style: none }
.cards > li { display: grid; margin: 0 }
.game { display: grid; grid-template-columns: 8rem minmax(0, 1fr); gap: 1rem; align-items: center; padding: 0.9rem; color: inherit; text-decoration: none }
.game:hover, .game.mine { border-color: var(--primary) }
.words { display: grid; gap: 0.3rem }
h3, .name { margin: 0; overflow: hidden; text-overflow: ellipsis; white-space: nowrap }
h3 { font-family: var(--font-heading); font-size: 1.1rem }
.standing { margin: 0; color: var(--muted-foreground); overflow-wrap: anywhere }
.mine .standing { color: var(--primary-text); font-weight: 700 }
.players { display: grid; gap: 0.15rem; margin: 0; padding: 0; font-size: 0.85rem }
.players li { display: flex; align-items: center; gap: 0.4rem; min-width: 0; margin: 0 }
.name { flex: 1 }
