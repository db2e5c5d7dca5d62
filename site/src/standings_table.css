.standings { display: grid; grid-template-columns: minmax(0, 1fr); gap: 0.25rem }
h2 small { font-weight: 400 }
.entrant { display: flex; align-items: center; gap: 0.4rem }
.name { overflow-wrap: anywhere }
