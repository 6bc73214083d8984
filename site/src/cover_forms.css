p { margin: 0 }
.doctor { display: grid; gap: 0.4rem }
.doctor :global(input) { width: 100% }

/* A long name mustn't push its address out of sight. */
.doctor :global([role=option]) { white-space: normal; overflow-wrap: anywhere }
