<svg xmlns="http://www.w3.org/2000/svg" viewBox="0 0 32 32">
  <rect width="32" height="32" rx="6" fill="#15242c"/>
  <path d="M0 17h32v9a6 6 0 0 1-6 6H6a6 6 0 0 1-6-6z" fill="#2f6288"/>
  <path d="M9 28l5-11 14-8" fill="none" stroke="#ffd873" stroke-width="3" stroke-linecap="round" stroke-linejoin="round"/>
</svg>
