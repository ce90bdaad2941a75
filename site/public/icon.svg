<svg xmlns="http://www.w3.org/2000/svg" viewBox="0 0 32 32">
  <path d="M8 6q8 4 16 0q5-1 6 5q1 6 0 12q-1 5-6 5H8q-5 0-6-5q-1-6 0-12q1-6 6-5z" fill="#f4685c"/>
  <g fill="#fff9eb"><circle cx="9" cy="13" r="2.4"/><circle cx="16" cy="18" r="2.4"/><circle cx="23" cy="22" r="2.4"/></g>
</svg>
