<svg xmlns="http://www.w3.org/2000/svg" viewBox="0 0 32 32">
  <rect width="32" height="32" rx="7" fill="#25214f"/>
  <path d="M9 7v16M16 12v11M23 16v7" stroke="#f0c873" stroke-width="5" stroke-linecap="round"/>
  <path d="M5 27h22" stroke="#b06a3c" stroke-width="3" stroke-linecap="round"/>
</svg>
