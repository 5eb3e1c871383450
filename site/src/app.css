main {
  display: grid;
  grid-template-columns: minmax(0, 1fr);
  gap: 1.25rem;
  max-width: 88rem;
  margin-inline: auto;
  padding: 0.9rem clamp(0.75rem, 3vw, 2.5rem) 3rem;
}

header { display: flex; flex-wrap: wrap; gap: 0.25rem; align-items: center }
h1 { display: flex; gap: 0.5rem; align-items: center; margin-inline-end: auto; color: var(--primary-text); font-size: 1.2rem }

.desk { display: grid; grid-template-columns: minmax(0, 1fr); gap: 1.5rem; align-items: start }

.sheet {
  padding: 0.5rem clamp(0.6rem, 2vw, 1.4rem) 1.2rem;
  border: 1px solid var(--rule);
  border-radius: 14px;
  background: var(--sheet);
  box-shadow: 0 12px 30px -22px rgb(60 40 10 / 50%);
}
.sheet :global([role="tabpanel"]) { padding-top: 1rem }

@media screen and (min-width: 62rem) {
  .desk { grid-template-columns: minmax(24rem, 4fr) minmax(0, 7fr) }
  .jump { display: none }

  /* The plan stays in sight while she scrolls through the offers and pins them. */
  .sheet { position: sticky; top: 1rem; max-height: calc(100dvh - 2rem); overflow-y: auto }
}
