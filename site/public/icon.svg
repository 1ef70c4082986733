<svg xmlns="http://www.w3.org/2000/svg" viewBox="0 0 32 32">
  <path d="M11 5h10l11 25H0z" fill="#c4583a"/>
  <path d="M11 5h10" stroke="#ffae3d" stroke-width="3" stroke-linecap="round"/>
  <path d="M16 9c8 6-12 9 1 19" fill="none" stroke="#f6e9d7" stroke-width="3" stroke-linecap="round"/>
</svg>
