.meeting rect, .partner rect { fill: #f2c14e66; stroke: #c4921a; stroke-width: 0.8 }
.meeting path { stroke: #dca92e; stroke-dasharray: 2 2 }
.elsewhere { opacity: 0.35 }
.elsewhere rect { stroke: none }
.caption { fill: var(--ink); font-size: 13px; font-weight: 600 }
.partner text { fill: var(--ink); font-size: 11px }
.partner .row-name { font-size: 12px }
.partner .never { fill: var(--faded-ink); font-style: italic }
/* This blanks out any line that would run through the letters. */
.backed { stroke: var(--sheet); stroke-width: 5; stroke-linejoin: round; paint-order: stroke }
