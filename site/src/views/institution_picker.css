form { display: flex; gap: 0 }
form :global(input) { flex: 1; min-width: 0 }
button { margin-inline-start: 0.5rem }
