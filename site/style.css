@import "stet/look";

/* The green of a gaming table's felt. The build works out the other colors from it. */
@palette { color: #1c6b4f; gray: warm }

:root {
  --felt: radial-gradient(ellipse at center, #22745a, #134434);
  --ivory: #f6efdc;
  --gold: #ffd15c;
  --radius: 10px;
  --font-heading: "Iowan Old Style", "Palatino Linotype", Palatino, Charter, Georgia, serif;
}

.cards {
  display: grid;
  grid-template-columns: repeat(auto-fill, minmax(min(var(--card-width, 17rem), 100%), 1fr));
  gap: 0.75rem;
  padding: 0;
  list-style: none;
}
.cards.roomy { --card-width: 20rem; gap: 1rem }

/* A title or a name may have 100 letters and no space. */
h1, h2, h3, p, label, form, .toast { overflow-wrap: anywhere }
.columns > form { align-content: start }
.empty > .row { justify-content: center; margin-top: 0.75rem }
.empty dialog { text-align: start }
.group-dialog { width: 46rem }
.group-dialog > .stack { grid-template-columns: minmax(0, 1fr) }
.field-pair { --column-width: 9rem; --gap: 1rem }
[role=tablist] { flex-wrap: wrap; row-gap: 0 }
.round-status { --gap: 0.4rem 0.75rem }
.round-notes { max-width: 48rem; white-space: pre-line }

.tick-row { --box-size: 1.6rem; display: flex; align-items: center; gap: 0.75rem; cursor: pointer }
.tick-row input { flex: none; margin: 0 }
.tick-row small { display: block; color: var(--muted-foreground); font-weight: 400 }

.sign-in { width: 100%; max-width: 24rem; margin-inline: auto }
.signed-out { visibility: hidden }
.sign-in-again { width: 26rem; border: 0; background: none; box-shadow: none }
.sign-in-again[open] { display: grid; gap: 1rem }
.sign-in-again > .row { order: -1 }
.sign-in-again::backdrop { background: var(--background) }
fieldset[name=code] { display: contents }
