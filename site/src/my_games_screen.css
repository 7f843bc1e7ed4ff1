.my-games { display: grid; grid-template-columns: minmax(0, 1fr); align-items: start; gap: 2rem }
aside { --gap: 0.5rem; grid-template-columns: minmax(0, 1fr) }

@media (min-width: 52rem) {
  .my-games { grid-template-columns: 16rem minmax(0, 1fr) }
}

.game-choice {
  --box-size: 2.1rem;
  display: flex;
  align-items: center;
  justify-content: start;
  gap: 0.85rem;
  width: 100%;
  padding: 0.6rem 0.75rem;
  border: 1px solid var(--border);
  border-radius: var(--radius);
  background: var(--card);
  text-align: start;
}
.game-choice[aria-pressed=true] { border-color: var(--primary-text); background: var(--selected) }
.words { display: grid; overflow-wrap: anywhere }
