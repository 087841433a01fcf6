form, .notice { max-width: 58rem }
.part { display: grid; grid-template-columns: 16rem 1fr; gap: 1rem 3rem; align-items: start; padding-block: 1.5rem 0.5rem; border-top: 1px solid var(--border) }
.fields { display: grid; grid-template-columns: 1fr 1fr; gap: 1rem; align-items: start }
textarea { min-height: 5rem }

.aims label { padding: 0.8rem 1rem; border: 1px solid var(--input); border-radius: var(--radius); background: var(--card); font-weight: 600; cursor: pointer }
.aims label:has(:checked) { border-color: var(--primary); box-shadow: 0 0 0 1px var(--primary) }
.aims :global(.field-error) { grid-column: 1 / -1 }

@media (max-width: 56rem) {
  .part { grid-template-columns: 1fr }
}
@media (max-width: 32rem) {
  .fields:not(.aims) { grid-template-columns: 1fr }
}
