.advice { display: grid; gap: 0.3rem; margin-top: 0.2rem; font-size: 0.875rem }

/* Fresh advice usually comes before this delay is over, so nothing flickers. */
.advice[aria-busy="true"] { opacity: 0.45; transition: opacity 0.2s 0.15s }

.lead { color: var(--muted-foreground); font-size: 0.82rem }

.term {
  display: flex;
  gap: 0.5rem;
  align-items: center;
  justify-content: space-between;
  padding: 0.3rem 0.3rem 0.3rem 0.7rem;
  border-radius: 8px;
  background: color-mix(in srgb, var(--ink) 13%, var(--sheet));
}
.term strong { margin-inline-end: 0.25rem }
.term span { display: inline-block; font-size: 0.8rem }
.term button { flex: none }
