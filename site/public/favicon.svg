<svg xmlns="http://www.w3.org/2000/svg" viewBox="0 0 32 32" fill="none" stroke-width="8">
  <circle cx="16" cy="16" r="11" stroke="#f4e2b8"/>
  <circle cx="16" cy="16" r="11" stroke="#d9261c" stroke-dasharray="10 7.28"/>
</svg>
