<svg xmlns="http://www.w3.org/2000/svg" viewBox="0 0 32 32">
  <path d="M17 2c8 0 10 6 12 12s1 15-9 16C12 31 3 27 2 18S8 2 17 2z" fill="#ff9f1c"/>
  <path d="M8 14c1-3 3-6 7-7" fill="none" stroke="#fff4dc" stroke-width="3" stroke-linecap="round"/>
</svg>
