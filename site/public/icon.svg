<svg xmlns="http://www.w3.org/2000/svg" viewBox="0 0 32 32">
  <rect width="32" height="32" rx="7" fill="#131c29"/>
  <path d="M26 6L17 27l-3-9-9-3z" fill="#ffab3d"/>
</svg>
