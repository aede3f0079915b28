.onward { border-color: transparent; background: var(--good); color: #fff }
.par { flex: 1; color: var(--faded-ink); font-size: 0.85rem }
