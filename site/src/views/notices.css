aside {
  display: flex;
  flex-wrap: wrap;
  gap: 0.5rem;
  align-items: center;
  padding: 0.5rem 0.6rem 0.5rem 1rem;
  border-radius: var(--radius);
  background: var(--note);
  font-size: 0.875rem;
}
p { flex: 1 1 20rem }
button:not(.ghost) { background: var(--sheet) }
