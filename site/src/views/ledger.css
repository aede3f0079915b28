aside { display: flex; flex-direction: column; gap: 10px }
header { display: flex; align-items: center }
h2 { flex: 1; font-size: 1.45rem; line-height: 1.1 }
.tip { color: var(--faded-ink); font-size: 0.85rem }
.brief { line-height: 1.45 }

.score {
  display: grid;
  grid-template-columns: 1fr auto;
  gap: 4px;
  padding: 8px 14px;
  border: 1px solid var(--ruling);
  border-radius: 10px;
  background: var(--sheet);
}
.score b { font: 700 1.3rem var(--font-heading); font-variant-numeric: lining-nums }
.bar { grid-column: 1 / -1; border-radius: 3px; background: var(--ruling); overflow: hidden }
.bar div { height: 6px; background: var(--good); transition: width 0.25s }
.verdict { grid-column: 1 / -1; color: var(--bad); font-weight: 600; overflow: hidden }
.solved .verdict { color: var(--good) }
.solved { border-color: var(--good); background: #e6f3e2 }

ul { margin: 0; padding: 0; list-style: none }
li {
  display: grid;
  grid-template-columns: 9rem minmax(0, 1fr) 2.8rem 2.1rem;
  align-items: center;
  gap: 8px;
  height: 31px;
  margin: 0;
  padding: 0 8px;
  border-radius: 8px;
}
.chosen { background: #ffd16666 }
li button {
  display: flex;
  align-items: center;
  justify-content: start;
  gap: 8px;
  background: none;
  font-weight: 600;
  white-space: nowrap;
}
li button svg { flex: none; width: 32px; height: 24px }
li input { width: 100% }
.length { text-align: right; font-variant-numeric: tabular-nums; white-space: nowrap }
.fixed, .aboard {
  display: flex;
  align-items: center;
  gap: 3px;
  color: var(--faded-ink);
  font-size: 0.8rem;
  line-height: 1;
}
