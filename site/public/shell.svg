<svg xmlns="http://www.w3.org/2000/svg" viewBox="0 0 32 32">
  <circle cx="16" cy="16" r="14" fill="#e9b260" stroke="#4a250e" stroke-width="2"/>
  <path d="M16 2a11 11 0 0 1 0 22 7.5 7.5 0 0 1 0-15 4.5 4.5 0 0 1 0 9" fill="none" stroke="#4a250e" stroke-width="2" stroke-linecap="round"/>
</svg>
