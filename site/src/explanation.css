.explanation { display: grid; gap: 0.6rem; overflow-wrap: anywhere }
.explanation p { margin: 0 }
.heading { display: flex; flex-wrap: wrap; align-items: center; justify-content: end; gap: 0.4rem 0.75rem }
.equation { flex-grow: 1; margin: 0; font-size: 1.25rem; font-weight: 600; white-space: normal }
.factors { display: flex; flex-wrap: wrap; gap: 0.4rem; margin: 0; padding: 0; list-style: none }
.factor { display: grid; justify-items: center; gap: 0.1rem; padding: 0 }
.factor small { max-width: 5rem; overflow: hidden; text-overflow: ellipsis; white-space: nowrap }
.prime { min-width: 2.5rem; padding: 0.15rem 0.6rem; border: 1px solid var(--land-ink); border-radius: 1rem; text-align: center }
.held { border-color: var(--seat); background: var(--seat); color: var(--on-seat) }
