.leftover { display: grid; max-width: 20rem; white-space: normal; overflow-wrap: anywhere }
.leftover small { color: var(--muted-foreground) }
