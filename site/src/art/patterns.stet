// The fills of roofs and coats. Draw this once, and every other picture on the page can use them.
pub view Patterns() {
  <svg class="patterns" aria-hidden="true">
    <defs>
      <pattern id="roof-red" width="20" height="14" patternUnits="userSpaceOnUse">
        <rect width="20" height="14" fill="#d8432f"/>
        <path d="M0 3q10 16 20 0" fill="none" stroke="#a52c20" stroke-width="2"/>
      </pattern>
      <pattern id="roof-striped" x="8" width="32" height="10" patternUnits="userSpaceOnUse">
        <rect width="32" height="10" fill="#2d68c4"/>
        <rect width="16" height="10" fill="#ffffff"/>
      </pattern>
      <pattern id="roof-straw" width="18" height="26" patternUnits="userSpaceOnUse">
        <rect width="18" height="26" fill="#f5cd54"/>
        <path d="M3 2l1 10M10 13l-1 11M15 4v9" stroke="#c8972b" stroke-width="2"/>
      </pattern>
      <pattern id="coat-speckled" width="24" height="24" patternUnits="userSpaceOnUse">
        <rect width="24" height="24" fill="#e9ae66"/>
        <circle cx="6" cy="6" r="3.6" fill="#5c3317"/>
        <circle cx="18" cy="18" r="3.2" fill="#5c3317"/>
        <circle cx="18" cy="6" r="2.2" fill="#fff6e2"/>
        <circle cx="6" cy="18" r="2" fill="#fff6e2"/>
      </pattern>
    </defs>
  </svg>
}
