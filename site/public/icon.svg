<svg xmlns="http://www.w3.org/2000/svg" viewBox="0 0 32 32" fill="none" stroke-width="3" stroke-linecap="round">
  <rect width="32" height="32" rx="8" fill="#1d2b2a"/>
  <path d="M6 11c5 0 5 10 11 10h9" stroke="#f58bb0"/>
  <path d="M6 21c5 0 5-10 11-10h9" stroke="#4fd1c0"/>
</svg>
