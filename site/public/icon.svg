<svg xmlns="http://www.w3.org/2000/svg" viewBox="0 0 32 32">
  <rect x="1" y="7" width="27" height="18" rx="4" fill="#0e7c66"/>
  <rect x="29" y="12" width="3" height="8" rx="1.5" fill="#0e7c66"/>
  <path d="M16.5 9 9 17.5h4.5L12.5 23 20 14.5h-4.5z" fill="#fff"/>
</svg>
