<svg xmlns="http://www.w3.org/2000/svg" viewBox="0 0 32 32">
  <rect x="1.5" y="5.5" width="29" height="21" fill="#fdfbf4" stroke="#1f5f8b" stroke-width="2"/>
  <rect x="13.5" y="6" width="5" height="20" fill="#1f5f8b" opacity="0.35"/>
  <path d="M5 21C13 23 18 9 27 11" fill="none" stroke="#1d1b18" stroke-width="2"/>
  <circle cx="16" cy="16" r="3.2" fill="#cc1f1a"/>
</svg>
