.changes { --gap: 0.4rem; justify-content: end }
