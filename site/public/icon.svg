<svg xmlns="http://www.w3.org/2000/svg" viewBox="-16 -16 32 32">
  <path d="M0 0V-14A14 14 0 1 1 -11.5 -8Z" fill="#fbdf74" stroke="#d19420" stroke-width="2" stroke-linejoin="round"/>
  <g fill="#d19420"><circle cx="6" cy="-4" r="2"/><circle cx="3" cy="7" r="2.5"/><circle cx="-6" cy="3" r="2"/></g>
</svg>
