header { display: flex; flex-wrap: wrap; align-items: center; gap: 2px 4px; margin-bottom: 6px }
h2 { margin-right: auto; padding-right: 12px; font-size: 1.2rem }

.scroller { overflow-x: auto }
