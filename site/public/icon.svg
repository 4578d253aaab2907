<svg xmlns="http://www.w3.org/2000/svg" viewBox="0 0 32 32">
  <rect width="32" height="32" rx="7" fill="#14241f"/>
  <path d="M8 5h10l-1 10q2 4 7 5t4 6H17l-4-3v3H7q-1-6 1-10z" fill="#e2b659"/>
</svg>
