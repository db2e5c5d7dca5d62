.recap { display: grid; grid-template-columns: 5.5rem minmax(0, 1fr); gap: 0.75rem; align-items: center; padding: 0.6rem }
p { margin: 0; overflow-wrap: anywhere }
