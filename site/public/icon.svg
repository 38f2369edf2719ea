<svg xmlns="http://www.w3.org/2000/svg" viewBox="0 0 32 32">
  <rect width="32" height="32" rx="7" fill="#ffd23f"/>
  <path d="M9 22h4v5H9zM19 22h4v5h-4z" fill="#17150f"/>
  <rect x="7" y="5" width="18" height="19" rx="3" fill="#0a4a36"/>
  <path d="M10 9h12v7H10zM10 19h3v2h-3zM19 19h3v2h-3z" fill="#fffbea"/>
</svg>
