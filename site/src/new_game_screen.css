figure { display: grid; gap: 1rem; width: 100%; max-width: 28rem; margin: 0 auto }
figcaption { color: var(--muted-foreground); text-align: center }
figcaption strong { color: var(--foreground) }
.house-rule { display: grid; gap: 0.35rem }
