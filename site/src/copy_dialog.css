.stack { --gap: 0.5rem; grid-template-columns: minmax(0, 1fr) }
hgroup { margin-block-end: 0.5rem }
footer { display: flex; justify-content: end; margin-block-start: 0.5rem }

.source {
  --box-size: 2.1rem;
  display: flex;
  align-items: center;
  justify-content: start;
  gap: 0.85rem;
  width: 100%;
  padding: 0.6rem 0.75rem;
  border: 1px solid var(--border);
  border-radius: var(--radius);
  text-align: start;
}
.words { display: grid; overflow-wrap: anywhere }
small { color: var(--muted-foreground) }
