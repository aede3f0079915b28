.gazette {
  display: grid;
  grid-template-columns: minmax(0, 1fr);
  gap: 18px;
  padding: 18px clamp(14px, 3vw, 40px) 28px;
}

.masthead {
  padding-bottom: 8px;
  border-bottom: 3px double var(--ink);
  font: 600 0.95rem var(--font-heading);
  letter-spacing: 0.2em;
  text-align: center;
  text-transform: uppercase;
}

h2 { font-size: clamp(1.5rem, 3.4vw, 2.5rem); text-align: center }

.news p {
  display: grid;
  grid-template-columns: auto 1fr;
  align-items: center;
  gap: 10px;
  margin-top: 6px;
  color: var(--good);
  font: 1.15rem/1.35 var(--font-heading);
}
.muted { margin-left: 4px }
.news .bad { color: var(--bad) }
