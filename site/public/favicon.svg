<svg xmlns="http://www.w3.org/2000/svg" viewBox="0 0 40 40">
  <rect width="40" height="40" rx="9" fill="#17694a"/>
  <path fill="#f0c75e" d="M7 7h8v8H7zM16 16h8v8h-8zM25 25h8v8h-8z"/>
  <path fill="#fff" d="M25 7h8v8h-8zM7 25h8v8H7z"/>
  <path fill="#fff" opacity=".3" d="M16 7h8v8h-8zM7 16h8v8H7zM25 16h8v8h-8zM16 25h8v8h-8z"/>
</svg>
