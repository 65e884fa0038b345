<svg xmlns="http://www.w3.org/2000/svg" viewBox="0 0 32 32">
  <rect width="32" height="32" rx="6" fill="#223454"/>
  <path d="M6 9h10v16H6z" fill="#fffcf4"/>
  <path d="M16 9l9-4v17l-9 3z" fill="#f2d5a6"/>
  <g fill="none" stroke="#cf3f27" stroke-width="1.6">
    <circle cx="11" cy="17" r="2.3"/>
    <ellipse cx="20.5" cy="15.3" rx="1.9" ry="2.3"/>
  </g>
</svg>
