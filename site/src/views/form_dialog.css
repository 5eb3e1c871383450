.fields { display: grid; grid-template-columns: repeat(2, minmax(0, 1fr)); gap: 0.9rem; align-items: start }
.fields :global(.whole-row) { grid-column: 1 / -1 }
footer { justify-content: end }
.remove { margin-inline-end: auto; color: var(--short) }
