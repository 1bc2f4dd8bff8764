<svg xmlns="http://www.w3.org/2000/svg" viewBox="0 0 32 32" fill="none" stroke-width="3" stroke-linecap="round">
  <rect width="32" height="32" rx="7" fill="#2b2a63"/>
  <path d="M4 15Q16-4 28 15" stroke="#ffb02e"/>
  <path d="M4 17Q16 36 28 17" stroke="#2fd6cf"/>
</svg>
