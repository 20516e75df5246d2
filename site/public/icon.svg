<svg xmlns="http://www.w3.org/2000/svg" viewBox="0 0 32 32">
  <rect width="32" height="32" rx="7" fill="#0d6e78"/>
  <circle cx="9" cy="16" r="4" fill="#fff"/>
  <path d="M16 10a9 9 0 0 1 0 12M22 6a15 15 0 0 1 0 20" fill="none" stroke="#fff" stroke-width="2.5" stroke-linecap="round"/>
</svg>
