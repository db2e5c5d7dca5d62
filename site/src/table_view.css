.seat { display: flex; flex: 1; align-items: center; gap: 0.6rem; min-width: 0; min-height: 2rem }
.seat strong { overflow-wrap: anywhere }
.seat small { flex: none }
.seat button { margin-inline-start: auto }
.openness { display: flex; flex-wrap: wrap; align-items: center; gap: 0.35rem 1rem; margin-block: 0.75rem }
.openness small { flex-basis: 100% }
.auto-start { color: var(--foreground); font-weight: 600 }
fieldset { margin-block-end: 0.75rem }
