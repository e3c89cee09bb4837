<svg xmlns="http://www.w3.org/2000/svg" viewBox="0 0 32 32">
  <circle cx="16" cy="16" r="16" fill="#121936"/>
  <circle cx="16" cy="16" r="10.5" fill="none" stroke="#e2bd78" stroke-width="1.5"/>
  <circle cx="16" cy="16" r="4.5" fill="#4f9ad6"/>
  <circle cx="23.5" cy="8.5" r="5" fill="#ff544a"/>
</svg>
