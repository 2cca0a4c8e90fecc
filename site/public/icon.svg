<svg xmlns="http://www.w3.org/2000/svg" viewBox="0 0 32 32">
  <circle cx="16" cy="16" r="15" fill="#dcb23f"/>
  <circle cx="16" cy="16" r="10" fill="#dfe3e6"/>
  <path d="M13 13l4-3v12" fill="none" stroke="#23302b" stroke-width="2.5"/>
</svg>
