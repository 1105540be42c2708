<svg xmlns="http://www.w3.org/2000/svg" viewBox="0 0 48 48">
  <rect width="48" height="48" rx="10" fill="#292524"/>
  <g fill="none" stroke="#fbbf24" stroke-width="2.6" stroke-linecap="round" stroke-linejoin="round">
    <path d="M6 40h36M19 40l6-23 6 23M21.5 31h7M13 13l26 8M38 21v9M9.5 22v18"/>
    <path d="M15 8c-4 2-6.5 8-5.5 14l3.5-2z" fill="#fbbf24"/>
    <circle cx="38" cy="33" r="2.5" fill="#fbbf24"/>
  </g>
</svg>
