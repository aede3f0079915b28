.both-days { margin: 10px 0 6px }
button {
  display: grid;
  grid-template-columns: 3rem 1fr;
  align-items: start;
  width: 100%;
  padding: 3px 4px;
  text-align: left;
}
.trouble { color: var(--bad) }
.near { align-items: center }
p { padding: 3px 10px; margin-left: 3rem }
