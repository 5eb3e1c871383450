.cash-panel { --gutter: 7.5rem; display: grid; grid-template-columns: minmax(0, 1fr); gap: 0.9rem }

.shortfalls { padding: 0.7rem 0.9rem; border-radius: var(--radius); background: var(--short-wash) }
h3 { display: flex; gap: 0.4rem; align-items: center; color: var(--short); font-size: 1rem }
ul { display: flex; flex-wrap: wrap; gap: 0.35rem; margin: 0.4rem 0 0; padding: 0; list-style: none }
li { margin: 0; padding: 0.2rem 0.6rem; border-radius: 6px; background: var(--sheet); font-size: 0.85rem }
strong { color: var(--short) }

@media (max-width: 40rem) {
  .cash-panel { --gutter: 3rem }
}
