<svg xmlns="http://www.w3.org/2000/svg" viewBox="0 0 32 32">
  <rect width="32" height="32" rx="6" fill="#e6d9bd"/>
  <path d="M3 13h26c-3 3-6 14-14 14S6 17 3 13z" fill="#1479a8"/>
  <path d="M0 7h32" stroke="#e0b400" stroke-width="4"/>
</svg>
