<svg xmlns="http://www.w3.org/2000/svg" viewBox="0 0 32 32">
  <rect width="32" height="32" rx="6" fill="#16454a"/>
  <rect x="7" y="15" width="17" height="8" rx="1" fill="#d59a55"/>
  <rect x="12" y="6" width="12" height="8" rx="1" fill="#ee94a8" transform="rotate(18 22 15)"/>
  <path d="M5 24h22" stroke="#e2b657" stroke-width="2"/>
  <path d="M9 28h0M23 28h0" stroke="#f8edd4" stroke-width="4.5" stroke-linecap="round"/>
</svg>
