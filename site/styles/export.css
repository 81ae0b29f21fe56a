.notices:not(:has(p)) { display: none }

.correlation tr:has(.danger) { --row-background: light-dark(#fdecec, #3a1a22); font-weight: 600 }
