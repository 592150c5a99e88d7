<svg xmlns="http://www.w3.org/2000/svg" viewBox="0 0 32 32">
  <circle cx="16" cy="16" r="15" fill="#2fbfbd"/>
  <g fill="#052a36"><circle cx="13" cy="9" r="2.3"/><circle cx="20" cy="10" r="2.3"/><circle cx="15.5" cy="17.5" r="2.8"/></g>
</svg>
