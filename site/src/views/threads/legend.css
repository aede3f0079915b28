ul {
  display: flex;
  flex-wrap: wrap;
  justify-content: end;
  gap: 2px 18px;
  margin: 6px 0 0;
  padding: 0;
}
li {
  display: flex;
  align-items: center;
  gap: 5px;
  margin: 0;
  color: var(--faded-ink);
  font-size: 0.8rem;
}
