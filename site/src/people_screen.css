.changes { --gap: 0.25rem; justify-content: end }
