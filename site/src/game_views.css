.game { display: flex; align-items: start; gap: 1rem }
.game > div { display: grid; gap: 0.45rem; flex: 1; min-width: 0; overflow-wrap: anywhere }
.game .row { --gap: 0.5rem }
.game :is(p, h3) { margin: 0 }
h3 { font-size: 1.1rem; line-height: 1.25 }
small, .notes { color: var(--muted-foreground) }
.notes { font-size: 0.875rem; white-space: pre-line }

.game-box {
  display: grid;
  flex: none;
  place-items: center;
  width: var(--box-size, 3.75rem);
  aspect-ratio: 4 / 5;
  border-radius: 4px;
  color: #fffdf6;
  background: radial-gradient(circle, #fff3 0 44%, transparent 46%), var(--box-color);
  box-shadow: 3px 3px 0 color-mix(in oklab, var(--box-color), black 35%);
}
.game-box :global(svg) { width: 48%; height: auto }

.genre-strategy { --box-color: #35619e }
.genre-family { --box-color: #c27c14 }
.genre-party { --box-color: #bb4379 }
.genre-cooperative { --box-color: #25836f }
.genre-two_player { --box-color: #b5482f }
.genre-adventure { --box-color: #6c4fa3 }
