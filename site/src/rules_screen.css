p { font-size: 1rem; line-height: 1.55 }
ol { display: grid; gap: 1rem; margin: 0 }
li::marker, li strong { font-family: var(--font-heading); font-size: 1.15rem; font-weight: 700 }
li p { margin: 0.15rem 0 }
.example { width: 100%; max-width: 28rem; margin-inline: auto }
h2, h3 { font-family: var(--font-heading); font-size: 1.15rem; font-weight: 700 }
h2 { font-size: 1.4rem }
