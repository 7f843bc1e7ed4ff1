.group-games { display: grid; gap: 0.6rem; margin: 0; padding: 0; list-style: none; font-weight: 400 }
.group-games:empty { display: none }
li { display: flex; flex-wrap: wrap; align-items: center; gap: 0.25rem 0.5rem }
.words { flex: 1 1 12rem; min-width: 0; overflow-wrap: anywhere }
.row { --gap: 0.25rem 0.5rem }
p { margin: 0 }
small { color: var(--muted-foreground); white-space: pre-line }
.loose-copies { color: var(--muted-foreground); font-size: 0.875rem; font-weight: 400 }
