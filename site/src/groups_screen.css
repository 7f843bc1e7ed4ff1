.intro { flex: 1 1 18rem; margin: 0 }
.group-cards { --card-width: 24rem; align-items: start }
.group-card { grid-template-columns: minmax(0, 1fr); padding: 1rem }
.group-buttons { --gap: 0.5rem }
