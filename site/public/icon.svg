<svg xmlns="http://www.w3.org/2000/svg" viewBox="0 0 32 32">
  <rect width="32" height="32" rx="7" fill="#061624"/>
  <path d="M16 2 23 9 18 11v5h-4v-5L9 9z" fill="#f0958c"/>
  <path d="M16 15 6 16v13M16 15l10 1v13M16 15l-3 4v10M16 15l3 4v10" fill="none" stroke="#8fe6df" stroke-width="1.8" stroke-linejoin="round"/>
</svg>
