.loops { columns: 26rem; column-gap: 1.25rem }
.loops:has(> figure:only-child) { columns: auto; width: min(100%, 44rem); margin-inline: auto }
figure { margin: 0; padding-bottom: 1.25rem; break-inside: avoid }
figcaption { margin: 0 0 0.5rem; font-size: 1rem }
figcaption strong { color: var(--foreground) }
