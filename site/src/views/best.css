.par { flex: 1; color: var(--faded-ink); font-size: 0.85rem }
