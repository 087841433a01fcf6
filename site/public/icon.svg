<svg xmlns="http://www.w3.org/2000/svg" viewBox="0 -3 30 30">
  <path fill="#24558c" d="M0 8 8.5 0 17 8v16H0z"/>
  <path fill="#d9921a" d="m19 15 5.5-5 5.5 5v9H19z"/>
  <path fill="#fff" d="M4 10h3v3H4zm6 0h3v3h-3zm-6 6h3v3H4zm6 0h3v3h-3zm13 0h3v3h-3z"/>
</svg>
