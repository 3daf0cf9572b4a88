<svg xmlns="http://www.w3.org/2000/svg" viewBox="0 0 32 32">
  <rect width="32" height="32" rx="7" fill="#a9d3e6"/>
  <path fill="#1c1c22" d="M4 32C3 14 6 5 14 5q6 0 7 5v14l1 8z"/>
  <path fill="#fdfbf4" d="M20 9C13 6 7 11 8 16q3 7 12 6z"/>
  <path fill="#f0622a" d="M19 7q9 2 11 10-4 6-11 6z"/>
  <circle cx="15" cy="13.5" r="1.6" fill="#1c1c22"/>
</svg>
