.swap { display: grid; gap: 1.25rem 2rem; break-inside: avoid }
.swap p { margin: 0 }
.swap > .alert { grid-column: 1 / -1 }
.half { display: flex; flex-direction: column; gap: 1rem }
.checkoff { justify-content: space-between; margin-top: auto; padding-top: 0.75rem; border-top: 1px solid var(--border) }
.direction { font-size: 1.05rem; color: var(--muted-foreground) }
.direction strong { color: var(--foreground) }

.address {
  padding: 0.75rem 1rem;
  border: 1px dashed var(--input);
  border-radius: var(--radius);
  white-space: pre-line;
}

.exchange {
  display: grid;
  place-items: center;
  place-self: center;
  width: 2.75rem;
  aspect-ratio: 1;
  border-radius: 50%;
  color: var(--primary-text);
  background: var(--selected);
}

@media (min-width: 48rem) {
  .swap { grid-template-columns: minmax(0, 1fr) auto minmax(0, 1fr) }
}
