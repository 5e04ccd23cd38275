<svg xmlns="http://www.w3.org/2000/svg" viewBox="0 0 32 32">
  <path d="M6 2h20v17H16v4H6z" fill="#b3263a" stroke="#f5b731" stroke-width="2"/>
  <path d="M16 5l5 6-5 6-5-6z" fill="#f6ead0"/>
  <path d="M16 23c0 8 8 0 12 7" fill="none" stroke="#f5b731" stroke-width="2" stroke-linecap="round"/>
</svg>
