<svg xmlns="http://www.w3.org/2000/svg" viewBox="0 0 32 32" fill="none" stroke-linecap="round" stroke-linejoin="round">
  <rect width="32" height="32" rx="7" fill="#0e1033"/>
  <path d="M12 28c9-3 4-9 0-13s0-12 7-9" stroke="#ff5fb0" stroke-width="3.5"/>
  <path d="M20 7l4 3-1 5" stroke="#ffe3c2" stroke-width="3"/>
</svg>
