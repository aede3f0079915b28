.watching {
  display: grid;
  grid-template-columns: auto 1fr auto;
  align-items: center;
  gap: 8px;
  padding: 4px 4px 4px 10px;
  border: 1px solid var(--ruling);
  border-radius: 10px;
  background: var(--sheet);
}
p { outline: none }
b { color: var(--bad); font-variant-numeric: tabular-nums; white-space: nowrap }
.on-time b { color: var(--good) }

/* The line keeps its height as the gap changes, so that no slider moves under a finger. */
@media (width < 700px) {
  p { font-size: 0.85rem }
  b { display: block }
}
