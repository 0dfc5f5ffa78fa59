<svg xmlns="http://www.w3.org/2000/svg" viewBox="0 0 32 32">
  <rect width="32" height="32" rx="8" fill="#2f6b57"/>
  <path d="M9 9v14M14 9v14M19 9v14M24 9v14M6 20l21-8" fill="none" stroke="#fdf8ee" stroke-width="2.2" stroke-linecap="round"/>
</svg>
