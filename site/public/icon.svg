<svg xmlns="http://www.w3.org/2000/svg" viewBox="0 0 32 32">
  <rect width="32" height="32" rx="5" fill="#d3e3e8"/>
  <path d="M8 0C8 12 4 16 4 32H14C14 18 18 12 18 0ZM23 0V32H32V0Z" fill="#ebd0ab"/>
  <path d="M8 0C8 12 4 16 4 32M18 0C18 12 14 18 14 32M23 0V32" fill="none" stroke="#2a2018" stroke-width="2.5"/>
</svg>
