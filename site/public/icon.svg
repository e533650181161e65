<svg xmlns="http://www.w3.org/2000/svg" viewBox="0 0 32 32">
  <path fill="#35604b" d="M1 10l4-2c1-5 9-5 10 1l10 8 7 3-2 3-7-2C14 28 5 22 5 12z"/>
  <circle cx="9" cy="9" r="1.3" fill="#fffdf7"/>
</svg>
