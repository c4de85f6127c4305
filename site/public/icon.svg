<svg xmlns="http://www.w3.org/2000/svg" viewBox="0 0 32 32">
  <rect x="1" y="1" width="30" height="30" rx="6" fill="#fffdf7" stroke="#2b2a28" stroke-width="2"/>
  <path d="M11 9h10l-6.5 15" fill="none" stroke="#55524c" stroke-width="2.5" stroke-linecap="round" stroke-linejoin="round"/>
  <path d="M7 12l18 9" stroke="#c8362b" stroke-width="3" stroke-linecap="round"/>
</svg>
