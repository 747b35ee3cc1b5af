<svg xmlns="http://www.w3.org/2000/svg" viewBox="-16 -16 32 32">
  <circle r="16" fill="#23337c"/>
  <circle r="3" fill="#fffdf4"/>
  <path d="M0-8C6-9 5-5 10-4S11 9 4 8-6 14-8 6-14-4-6-8" fill="none" stroke="#ffd87a" stroke-width="3" stroke-linecap="round"/>
</svg>
