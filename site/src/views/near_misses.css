h3 { margin-bottom: 6px; font-size: 1.35rem; text-align: center }
.miss {
  display: grid;
  grid-template-columns: auto 1fr;
  align-items: center;
  gap: 10px;
  width: 100%;
  padding: 6px 2px;
  font: 1.05rem/1.35 var(--font-heading);
  font-variant-numeric: lining-nums;
  text-align: left;
}
.muted, .more { margin-top: 6px }
