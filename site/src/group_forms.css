.list-changes { --gap: 0.5rem }
.list-changes:empty { display: none }
footer { flex-wrap: wrap; align-items: center }
footer .muted { margin-inline-end: auto }
