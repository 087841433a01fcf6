.progress { display: grid; grid-template-columns: repeat(4, 1fr); gap: 0.4rem; padding: 0; list-style: none }
.progress li { margin: 0; padding-top: 0.4rem; border-top: 5px solid var(--border); color: var(--muted-foreground); font-size: 0.9em }
.progress li.done { border-color: var(--primary) }
.progress li[aria-current] { color: var(--foreground); font-weight: 600 }

dd.locked { display: flex; gap: 0.4rem; align-items: center; color: var(--muted-foreground); font-weight: normal }
