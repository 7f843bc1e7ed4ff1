.swap { display: grid; align-items: start; gap: 1.25rem 2rem; break-inside: avoid }
.swap p { margin: 0 }
.direction { font-size: 1.05rem; color: var(--muted-foreground); overflow-wrap: anywhere }
.direction strong { color: var(--foreground) }

.exchange {
  display: grid;
  place-items: center;
  place-self: center;
  width: 2.75rem;
  aspect-ratio: 1;
  border-radius: 50%;
  color: var(--primary-text);
  background: var(--selected);
}

@media (min-width: 48rem) {
  .swap { grid-template-columns: minmax(0, 1fr) auto minmax(0, 1fr) }
}
