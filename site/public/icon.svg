<svg xmlns="http://www.w3.org/2000/svg" viewBox="0 0 32 32" fill="none" stroke="#94582a" stroke-width="2">
  <rect width="32" height="32" rx="6" fill="#f5eec8" stroke="none"/>
  <ellipse cx="16" cy="13" rx="11" ry="8"/>
  <ellipse cx="17" cy="12" rx="5" ry="3"/>
  <path d="M0 21q5-4 11 0t11 0t10 0v5a6 6 0 0 1-6 6H6a6 6 0 0 1-6-6z" fill="#2f8fc4" stroke="none"/>
</svg>
