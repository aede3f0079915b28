.thread { transition: opacity 0.2s }
.faint { opacity: 0.14 }
.gap {
  fill: var(--bad);
  font-size: 12px;
  font-weight: 700;
  stroke: var(--sheet);
  stroke-width: 4;
  paint-order: stroke;
}
