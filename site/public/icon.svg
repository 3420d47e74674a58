<svg xmlns="http://www.w3.org/2000/svg" viewBox="0 0 64 64">
  <rect width="64" height="64" rx="14" fill="#17302b"/>
  <path d="M8 48 3 32l8-12 11 9-1 16z" fill="#ee5340"/>
  <path d="M56 48l5-16-8-12-11 9 1 16z" fill="#4a9df8"/>
  <path d="M25 44l-5-19 12-15 12 15-5 19z" fill="#f9c232"/>
  <path d="M0 50q32-20 64 0a14 14 0 0 1-14 14H14A14 14 0 0 1 0 50z" fill="#7fa36b"/>
</svg>
