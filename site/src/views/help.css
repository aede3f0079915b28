article { display: grid; gap: 6px }
h2 { font-size: 1.5rem; outline: none }
h3, .primary { margin-top: 10px }
h3 { font-size: 1.1rem }
