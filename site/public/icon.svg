<svg xmlns="http://www.w3.org/2000/svg" viewBox="13 -5 32 32">
  <circle cx="29" cy="11" r="16" fill="#583124"/>
  <path d="M28 12a2 2 0 0 1 4 0a4.5 4 0 0 1-9 0a7 6 0 0 1 14 0a9.5 8.5 0 0 1-19 0a12 10.5 0 0 1 23-4" fill="none" stroke="#ffb3c4" stroke-width="3" stroke-linecap="round"/>
</svg>
