.medal { display: inline-flex; color: var(--good) }
