<svg xmlns="http://www.w3.org/2000/svg" viewBox="0 0 32 32">
  <rect width="32" height="32" rx="7" fill="#1f6f8b"/>
  <path d="M12 18h14v7C19 25 15 23 12 18z" fill="#f58a4b"/>
  <path d="M7 6c1 8 3 12 8 12h11" fill="none" stroke="#fff" stroke-width="3" stroke-linecap="round"/>
</svg>
