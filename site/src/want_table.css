.wanted-group { display: grid; gap: 0.6rem }
.wanted-group > :global(:not(label)) { margin-inline-start: 1.75rem }
.wanted-group :global(svg) { flex: none; width: var(--box-size); height: auto }
.group-copies { max-width: 100%; height: auto; white-space: normal; overflow-wrap: anywhere }
