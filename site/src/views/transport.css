.transport { display: flex; flex-wrap: wrap; align-items: center; gap: 8px 16px }
.primary { min-width: 9.5rem }
.clock {
  min-width: 9.5rem;
  font: 600 1.2rem var(--font-heading);
  font-variant-numeric: tabular-nums lining-nums;
}
input { flex: 1; min-width: 7rem; width: auto }
