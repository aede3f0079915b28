.link-warning {
  grid-column: 1 / -1;
  display: grid;
  grid-template-columns: auto 1fr;
  align-items: center;
  gap: 8px;
  padding: 4px 10px;
  border: 1px solid #c4921a;
  border-radius: 10px;
  background: #ffd16666;
  font-size: 0.85rem;
  font-weight: 600;
  line-height: 1.35;
}
.gone { visibility: hidden }
