<svg xmlns="http://www.w3.org/2000/svg" viewBox="0 0 32 32">
  <rect width="32" height="32" rx="7" fill="#171a21"/>
  <path d="M7 22h5M14 10h4M20 16h5" stroke="#ffb454" stroke-width="5" stroke-linecap="round"/>
</svg>
