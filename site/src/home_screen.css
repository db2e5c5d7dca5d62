section { border-top: 1px solid var(--border); scroll-margin-top: 3.5rem }
h2 small { font-weight: 400 }
.opponent { display: grid; grid-template-columns: 1fr; gap: 0.35rem; padding: 0.9rem 1rem; border: 1px solid var(--border); border-radius: var(--radius); background: var(--card) }
.opponent:hover { border-color: var(--primary) }
.opponent strong { font-family: var(--font-heading); font-size: 1.1rem }
