.bill { max-width: 32rem; }
.bill :global(.wrap) { min-width: 0; }
