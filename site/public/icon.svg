<svg xmlns="http://www.w3.org/2000/svg" viewBox="0 0 32 32">
  <path d="M2 16C2 0 30 0 30 16H21C25 34 7 34 11 16Z" fill="#f7e9b6" stroke="#7a3f1e" stroke-width="2" stroke-linejoin="round"/>
  <path d="M16 24V15L11 10M16 15L21 10" fill="none" stroke="#1c3f9e" stroke-width="3" stroke-linecap="round"/>
</svg>
