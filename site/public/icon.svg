<svg xmlns="http://www.w3.org/2000/svg" viewBox="0 0 32 32">
  <rect width="32" height="32" rx="7" fill="#155e80"/>
  <path d="M16 14v15M16 14V3M16 14l9.5 5.5M16 14l-9.5 5.5" stroke="#fbf8ef" stroke-width="2.6" stroke-linecap="round"/>
  <circle cx="16" cy="14" r="3" fill="#3fe0b0"/>
</svg>
