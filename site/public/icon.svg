<svg xmlns="http://www.w3.org/2000/svg" viewBox="0 0 32 32">
  <rect x="1" y="7" width="30" height="19" rx="5" fill="#e0aa35"/>
  <path d="M10 7v19M22 7v19" stroke="#7a3a12" stroke-width="2.5"/>
</svg>
