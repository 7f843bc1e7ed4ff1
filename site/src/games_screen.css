.search-box { display: grid }

@media (max-width: 36rem) {
  .search-box { width: 100% }
}

.game-card {
  display: grid;
  grid-template-columns: 100%;
  align-content: space-between;
  gap: 1rem;
  padding: 1rem;
}
.game-card > .row { --gap: 0.5rem; flex-wrap: nowrap }
.game-card button { flex: none }

/* The game's dialog has its notes in full. */
.game-card :global(.notes) {
  display: -webkit-box;
  overflow: hidden;
  -webkit-box-orient: vertical;
  -webkit-line-clamp: 2;
}

.owner { overflow: hidden; font-size: 0.875rem; text-overflow: ellipsis; white-space: nowrap }
.wanted { border-color: var(--primary-text) }
.wanted button { color: var(--primary-text); background: var(--selected) }
