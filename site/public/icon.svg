<svg xmlns="http://www.w3.org/2000/svg" viewBox="0 0 32 32">
  <rect width="32" height="32" rx="7" fill="#14152b"/>
  <path d="M14.5 3h3v13h-3z" fill="#ffb547"/>
  <path d="M11.5 15h9L25 29H7z" fill="#55d6c2"/>
</svg>
