<svg xmlns="http://www.w3.org/2000/svg" viewBox="0 0 32 32">
  <rect width="32" height="32" rx="6" fill="#141824"/>
  <circle cx="6.5" cy="25.5" r="1.8" fill="#7d869c"/>
  <circle cx="12" cy="20" r="1.8" fill="#7d869c"/>
  <circle cx="21" cy="11" r="2.6" fill="#fff"/>
  <circle cx="21" cy="11" r="6.5" fill="none" stroke="#e8bb68" stroke-width="2"/>
</svg>
