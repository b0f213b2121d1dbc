<svg xmlns="http://www.w3.org/2000/svg" viewBox="0 0 32 32">
  <rect width="32" height="32" rx="6" fill="#14383c"/>
  <rect x="3" width="4" height="32" fill="#e4bf88"/>
  <path d="M16 11c2-6 8-7 15-6l-4 3 4 3-6 5z" fill="#fbc94a"/>
  <path d="M7 16l9-3v6z" fill="#f3e2b3"/>
  <path d="M14 16a7 7 0 0 1 14 0v16H16c0-4 2-6 2-9a7 7 0 0 1-4-7z" fill="#de4535"/>
  <circle cx="20" cy="15" r="2.6" fill="#fdf6e4"/>
  <circle cx="19.5" cy="15" r="1.4" fill="#26201b"/>
</svg>
