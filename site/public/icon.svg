<svg xmlns="http://www.w3.org/2000/svg" viewBox="0 0 32 32">
  <rect width="32" height="32" rx="7" fill="#163524"/>
  <path d="M0 9L32 5" stroke="#fffbea" stroke-width="2"/>
  <path d="M14 7C26 12 26 25 11 29 17 22 17 15 12 9Z" fill="#ffd83d"/>
</svg>
