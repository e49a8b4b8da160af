<svg xmlns="http://www.w3.org/2000/svg" viewBox="0 0 32 32">
  <rect width="32" height="32" rx="7" fill="#f5eddc"/>
  <rect x="2" y="14" width="8" height="8" fill="#3574cf" transform="rotate(-12 6 18)"/>
  <path d="M13 10Q5 10 2 15L12 17Q10 26 12 32H32Q28 24 28 14A8 8 0 0 0 13 10Z" fill="#1b1e2a"/>
  <path d="M17 32Q20 24 30 28V32Z" fill="#fff"/>
  <circle cx="17" cy="12" r="1.8" fill="#fff"/>
</svg>
