<svg xmlns="http://www.w3.org/2000/svg" viewBox="0 0 32 32">
  <rect width="32" height="32" rx="6" fill="#8fc4ea"/>
  <path d="M13 22v6h-2m8-6v6h2" fill="none" stroke="#f6c531" stroke-width="3" stroke-linecap="round"/>
  <path d="M6 7q10 3 20 0l1 17q-6 2-11 0t-11 0z" fill="#fffdf7"/>
  <path d="M0 5q16 5 32 0M7 4v5M25 4v5" fill="none" stroke="#7c5a3c" stroke-width="1.5"/>
</svg>
