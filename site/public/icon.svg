<svg xmlns="http://www.w3.org/2000/svg" viewBox="0 0 32 32">
  <circle cx="16" cy="16" r="16" fill="#12302a"/>
  <circle cx="16" cy="16" r="11" fill="#f0b040"/>
  <ellipse cx="16" cy="16" rx="2.8" ry="9" fill="#12302a"/>
</svg>
