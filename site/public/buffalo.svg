<svg xmlns="http://www.w3.org/2000/svg" viewBox="0 0 64 64">
  <rect width="64" height="64" rx="14" fill="#f3e9d2"/>
  <g id="half">
    <path d="M26 19C17 21 10 18 11 8 2 16 6 29 24 28Z" fill="#b5762a"/>
    <path d="M23 29C17 29 12 31 10 35 15 38 21 37 24 34Z" fill="#22312b"/>
    <path d="M33 17C26 16 22 20 22 27 22 35 25 40 25 45 22 53 27 56 33 56Z" fill="#22312b"/>
    <circle cx="26.5" cy="32" r="1.5" fill="#f3e9d2"/>
    <ellipse cx="28.5" cy="49.5" rx="1.4" ry="1.9" fill="#f3e9d2"/>
  </g>
  <use href="#half" transform="matrix(-1 0 0 1 64 0)"/>
</svg>
