<svg xmlns="http://www.w3.org/2000/svg" viewBox="-32 -32 64 64" stroke="#3a2a22" stroke-width="4" stroke-linejoin="round">
  <path d="M-18-10q18-36 36 0" fill="none"/>
  <rect x="-27" y="-12" width="54" height="40" rx="10" fill="#cf9552"/>
  <path d="M-27-2q0-10 10-10h34q10 0 10 10q-27 24-54 0z" fill="#b07a4a"/>
  <circle cy="10" r="5" fill="#f0bd45"/>
</svg>
