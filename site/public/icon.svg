<svg xmlns="http://www.w3.org/2000/svg" viewBox="0 0 32 32">
  <circle cx="16" cy="16" r="16" fill="#1b6a6a"/>
  <rect x="7" y="7" width="18" height="18" rx="4" fill="#ecb858" transform="rotate(12 16 16)"/>
  <g fill="#a8622a"><circle cx="13" cy="13" r="2"/><circle cx="20" cy="16" r="1.5"/><circle cx="14" cy="20" r="1.5"/></g>
</svg>
