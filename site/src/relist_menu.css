.leftover { display: grid; max-width: 20rem; padding-block: 0.25rem; white-space: normal; overflow-wrap: anywhere }
.leftover small { color: var(--muted-foreground) }
