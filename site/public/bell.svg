<svg xmlns="http://www.w3.org/2000/svg" viewBox="-44 -10 88 88">
  <rect x="-44" y="-10" width="88" height="88" rx="18" fill="#0d1226"/>
  <circle cy="61" r="7" fill="#9c7429"/>
  <path fill="#f2c265" d="M0 3C-17 3-19 18-20 31S-27 50-31 54V59H31V54C27 50 21 44 20 31S17 3 0 3"/>
</svg>
