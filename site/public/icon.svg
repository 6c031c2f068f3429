<svg xmlns="http://www.w3.org/2000/svg" viewBox="0 0 32 32" fill="none" stroke-width="5" stroke-linecap="round" stroke-linejoin="round">
  <rect width="32" height="32" rx="7" fill="#20243a"/>
  <path d="M8 16l8 10 8-10" stroke="#f2b565"/>
  <path d="M8 6l8 10 8-10" stroke="#e57d8e"/>
</svg>
