.round-card { --gap: 0.75rem; position: relative; align-content: start }
.round-card:hover { border-color: var(--primary-text) }
.round-card h3 { margin: 0; font: 700 1.4rem / 1.2 var(--font-heading) }
.round-card a { color: inherit; text-decoration: none }
.next-step { color: var(--primary-text); font-weight: 600 }

/* This makes the whole card a link. */
.round-card a::after { content: ""; position: absolute; inset: 0 }
