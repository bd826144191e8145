<svg xmlns="http://www.w3.org/2000/svg" viewBox="0 0 32 32">
  <circle cx="16" cy="16" r="12" fill="none" stroke="#e3b344" stroke-width="6"/>
  <path d="M16 4A12 12 0 0 1 28 16" fill="none" stroke="#eba386" stroke-width="6"/>
</svg>
