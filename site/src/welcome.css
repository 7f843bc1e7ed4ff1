.welcome { display: grid; min-height: 100dvh }
.pitch, .steps { color: var(--ivory); background: var(--felt) }
.pitch { display: grid; align-content: center; gap: 1rem; padding: clamp(1.5rem, 5vw, 4rem) }
.pitch > * { margin: 0 }
.pitch h2 { font: 700 clamp(1.6rem, 3.4vw, 2.75rem) / 1.1 var(--font-heading) }
.pitch p { max-width: 34rem; font-size: 1.05rem }
.name { display: flex; align-items: center; gap: 0.5rem; color: var(--gold); font-weight: 700 }
.door { display: grid; align-content: center; padding: 1.5rem }

@media (min-width: 52rem) {
  .welcome { grid-template-columns: 6fr 5fr }
}

.steps {
  display: grid;
  grid-template-columns: repeat(auto-fit, minmax(12rem, 1fr));
  gap: 1.5rem 2rem;
  max-width: none;
  margin-top: 1.5rem;
  padding: 1.75rem;
  border-radius: var(--radius);
  list-style: none;
}
.steps li { margin: 0; counter-increment: step }
.steps strong {
  display: flex;
  align-items: center;
  gap: 0.6rem;
  margin-bottom: 0.5rem;
  font: 700 1.3rem var(--font-heading);
}
.steps strong::before {
  content: counter(step);
  display: grid;
  place-items: center;
  width: 1.9rem;
  aspect-ratio: 1;
  border-radius: 50%;
  color: #134434;
  background: var(--gold);
  font-size: 1.05rem;
}
