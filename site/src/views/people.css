.person { pointer-events: none }
circle { stroke: #fff; stroke-width: 1.5 }
text { fill: #fff; font-size: 11px; font-weight: 700; text-anchor: middle }
.halo { fill: #ffffff55; stroke-width: 2.5 }
.snore {
  font: italic 700 19px var(--font-heading);
  stroke: var(--ink);
  stroke-width: 3;
  paint-order: stroke;
}

.tag {
  display: inline-flex;
  align-items: center;
  gap: 6px;
  width: auto;
  padding: 3px 9px;
  border-radius: 1rem;
  font-weight: 600;
}
.tag[aria-pressed="true"] { background: var(--brass) }
.dot { width: 11px; height: 11px; border-radius: 50% }

@media (prefers-reduced-motion: no-preference) {
  .snore { animation: snore 1.4s ease-in-out infinite alternate }
}

@keyframes snore { to { translate: 3px -6px } }
