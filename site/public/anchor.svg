<svg xmlns="http://www.w3.org/2000/svg" viewBox="-14 -14 28 28">
  <circle r="14" fill="#ffd166"/>
  <path d="M0-5a2 2 0 1 1 .1 0V9M-4-2h8M-8 3q1 6 8 6t8-6" fill="none" stroke="#1d2f3c" stroke-width="2" stroke-linecap="round"/>
</svg>
