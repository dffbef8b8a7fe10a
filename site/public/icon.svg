<svg xmlns="http://www.w3.org/2000/svg" viewBox="-16 -16 32 32" fill="none" stroke-width="3">
  <rect x="-16" y="-16" width="32" height="32" rx="7" fill="#2a1e19"/>
  <path d="M0 -16V16" stroke="#b9a07a"/>
  <path d="M0 1C-17 -15 17 -15 0 1C22 -6 6 23 0 1C-22 -6 -6 23 0 1" stroke="#f5bf42"/>
</svg>
