<svg xmlns="http://www.w3.org/2000/svg" viewBox="0 0 32 32">
  <rect width="32" height="32" rx="7" fill="#131727"/>
  <circle cx="16" cy="17" r="11" fill="#ffd83d"/>
  <circle cx="12" cy="14" r="1.8" fill="#1c1424"/>
  <circle cx="20" cy="14" r="1.8" fill="#1c1424"/>
  <rect x="11" y="18" width="10" height="5" rx="2.5" fill="#ff8226"/>
</svg>
