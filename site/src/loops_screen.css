.loops { columns: 26rem; column-gap: 1.25rem }
figure { margin: 0; padding-bottom: 1.25rem; break-inside: avoid }
figcaption { margin: 0 0 0.5rem; font-size: 1rem }
figcaption strong { color: var(--foreground) }
