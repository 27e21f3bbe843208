<svg xmlns="http://www.w3.org/2000/svg" viewBox="-16 -16 32 32">
  <circle r="14" fill="#14222b" stroke="#b98a55" stroke-width="3"/>
  <path d="M 0 -13 L 11 6.5 H -11 Z" fill="none" stroke="#e58a48" stroke-width="1.4"/>
  <circle r="6" fill="#f5a524"/>
</svg>
