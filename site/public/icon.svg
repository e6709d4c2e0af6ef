<svg xmlns="http://www.w3.org/2000/svg" viewBox="0 0 32 32">
  <rect width="32" height="32" rx="6" fill="#ad1631"/>
  <path d="M 16 0 L 29 16 L 16 32 L 3 16 Z" fill="#f2b632"/>
  <circle cx="16" cy="16" r="7" fill="#ff7a45" stroke="#2a0d08" stroke-width="1.5"/>
  <path d="M 13.5 13.5 l 5 5 m 0 -5 l -5 5" stroke="#fff6e6" stroke-width="1.5" stroke-linecap="round"/>
</svg>
