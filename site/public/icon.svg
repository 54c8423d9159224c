<svg xmlns="http://www.w3.org/2000/svg" viewBox="0 0 32 32" stroke="#2d2438" stroke-width="2" stroke-linejoin="round">
  <path d="M6 8v15q0 6 6 6h12a5.5 5.5 0 0 0 0-11h-7V8z" fill="#fff3e8"/>
  <path d="M5 2h13v7H5zM23 18h1a5.5 5.5 0 0 1 0 11h-1z" fill="#ff8896"/>
</svg>
