.game-card { display: grid; grid-template-columns: 100%; align-content: space-between; gap: 1rem; padding: 1rem }
.game-card > .row { --gap: 0.5rem; flex-wrap: nowrap }
.game-card :global(.notes) { display: -webkit-box; -webkit-box-orient: vertical; -webkit-line-clamp: 2; overflow: hidden }
.game-card button { flex: none }
.owner { overflow: hidden; font-size: 0.875rem; text-overflow: ellipsis; white-space: nowrap }
.wanted { border-color: var(--primary-text) }
.wanted button { color: var(--primary-text); background: var(--selected) }
