<svg xmlns="http://www.w3.org/2000/svg" viewBox="-16 -16 32 32">
  <circle r="14" fill="#d58e3a" stroke="#f2cb7e" stroke-width="3"/>
  <path d="M0 0V-15M0 0L13 7.5M0 0L-13 7.5" stroke="#5d3210" stroke-width="2"/>
  <rect x="-4" y="-4" width="8" height="8" rx="2" fill="#fff2a6" transform="rotate(20)"/>
</svg>
