.offers { display: grid; grid-template-columns: minmax(0, 1fr); gap: 0.65rem; outline: none }
header { display: flex; align-items: center; justify-content: space-between }

.first-steps { display: grid; gap: 0.6rem; margin: 0; padding: 1.1rem 1.1rem 1.1rem 2.3rem; border-radius: var(--radius); background: var(--note) }

.offer {
  display: grid;
  gap: 0.35rem;
  padding: 0.8rem 1rem;
  border: 1px solid var(--rule);
  border-radius: var(--radius);
  background: var(--sheet);
  overflow-wrap: anywhere;
}
.offer.declined { border: 1px dashed color-mix(in srgb, var(--foreground) 30%, transparent); background: none }

.title { display: flex; flex-wrap: wrap; gap: 0.2rem 0.6rem; align-items: center }
h3::before {
  content: "";
  display: inline-block;
  width: 0.8rem;
  height: 0.8rem;
  margin-inline-end: 0.5rem;
  border: 2px solid var(--ink);
  border-radius: 60% 45% 55% 40%;
  background: var(--ink);
}
.declined h3::before { background: none }
.fee { margin-inline-start: auto; font: 600 1.15rem var(--font-heading) }

.answer {
  padding: 0.1rem 0.55rem;
  border-radius: 1rem;
  background: color-mix(in srgb, var(--primary) 14%, transparent);
  color: var(--primary-text);
  font-size: 0.75rem;
  font-weight: 600;
}
.declined .answer { background: var(--rule); color: var(--foreground) }
.declined .answer.broken { background: var(--short-wash); color: var(--short) }

.details { display: flex; gap: 0.25rem; align-items: center }
.details button { flex: none }
.facts { flex: 1; color: var(--muted-foreground); font-size: 0.82rem }
.give-back { color: var(--short); font-size: 0.875rem }
.pin[aria-pressed="true"] { border-color: var(--primary); background: var(--primary); color: var(--primary-foreground) }
