<svg xmlns="http://www.w3.org/2000/svg" viewBox="-1.2 -1.2 2.4 2.4">
  <rect x="-1.2" y="-1.2" width="2.4" height="2.4" rx=".5" fill="#2a4179"/>
  <g transform="rotate(-40)">
    <path d="M.54-.07 .88 0 .54.07z" fill="#ff5a47"/>
    <path d="M.6 0C.56.17.1.17-.28.08L-.95.24Q-.1 0-.95-.24L-.28-.08C.1-.17.56-.17.6 0" fill="#fff"/>
    <path d="M.33.38Q.24.72-.3 1Q-.02.62 0 .38L-.1 0 0-.38Q-.02-.62-.3-1Q.24-.72.33-.38L.24 0z" fill="#fff"/>
  </g>
</svg>
