<svg xmlns="http://www.w3.org/2000/svg" viewBox="-40 -40 80 80">
  <rect x="-37" y="-37" width="74" height="74" rx="10" fill="#fdf3d7" stroke="#5b4030" stroke-width="6"/>
  <path d="M13 22V-22H-3a12 12 0 0 0 0 24H13M-2 2L-15 22" fill="none" stroke="#b3362a" stroke-width="10" stroke-linecap="round" stroke-linejoin="round"/>
</svg>
