<svg xmlns="http://www.w3.org/2000/svg" viewBox="0 0 32 32" stroke="#35244a" stroke-width="1.6" stroke-linejoin="round">
  <path d="M8 10V2l5 4h6l5-4v8c4 12-20 12-16 0z" fill="#f99d42"/>
  <path d="M13 10v2M19 10v2" stroke-width="2.4" stroke-linecap="round"/>
  <path d="M3 16h26l-1.5 14h-23z" fill="#f56fa1"/>
  <path d="M13 16h6v14h-6z" fill="#ffcf4a"/>
</svg>
