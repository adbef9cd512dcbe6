<svg xmlns="http://www.w3.org/2000/svg" viewBox="0 0 32 32">
  <rect width="32" height="32" rx="7" fill="#0f74a8"/>
  <path d="M26 16c4-5-1-10-6-10-4 0-7 3-7.5 7.5a4.3 4.3 0 1 0 0 5C13 23 16 26 20 26c5 0 10-5 6-10z" stroke="#ffd98a" stroke-width="1.6" stroke-linejoin="round"/>
</svg>
