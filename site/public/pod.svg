<svg xmlns="http://www.w3.org/2000/svg" viewBox="0 0 48 48">
  <g transform="rotate(32 24 24)" stroke-linecap="round">
    <path d="M24 7V1" stroke="#7fa650" stroke-width="3"/>
    <path d="M24 5c9 1 13 10 13 18 0 11-8 19-13 25-5-6-13-14-13-25 0-8 4-17 13-18z" fill="#f0a830"/>
    <path d="M24 7v37M22 7c-7 8-6 24 0 35M26 7c7 8 6 24 0 35" fill="none" stroke="#b5561b" stroke-width="1.6"/>
  </g>
</svg>
