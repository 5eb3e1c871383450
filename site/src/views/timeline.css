.timeline { --ink: var(--muted-foreground); font-size: 0.78rem }
.lane { display: grid; grid-template-columns: var(--gutter) minmax(0, 1fr); align-items: center; border-radius: 6px }
.lane:hover { background: color-mix(in srgb, var(--ink) 7%, transparent) }
.name { overflow: hidden; padding-inline-end: 0.5rem; text-overflow: ellipsis; white-space: nowrap }
.declined { color: var(--muted-foreground) }

.track { position: relative; height: 1.75rem }
.track > span { position: absolute; top: 50%; translate: 0 -50% }

.window { height: 1rem; border-radius: 4px; background: color-mix(in srgb, var(--ink) 20%, transparent) }
.declined .window { border: 1.5px dashed var(--ink); background: none }

/* The shadow closes the hairline gaps between days. */
.work { height: 1rem; background: var(--ink); box-shadow: 0.5px 0 var(--ink) }
.wait { border-top: 2px dotted var(--ink) }

.payday { width: 0.8rem; height: 0.8rem; border: 2px solid var(--ink); border-radius: 50%; background: var(--ink); box-shadow: 0 0 0 1.5px var(--sheet) }
.declined .payday { background: var(--sheet) }
.track > .payday, .track > .bill { translate: -50% -50% }

.track > .amount { padding-inline: 0.2rem; border-radius: 4px; background: var(--sheet); font-weight: 600; translate: 0.55rem -50% }
.track > .amount.before { translate: calc(-100% - 0.5rem) -50% }
.declined .track > .amount { font-weight: 400 }

/* A column is 1% of the track. Each label takes the columns around its mark, and the grid puts it on
   the first line where they're free. Its text stays within them, so no two can overlap. */
.payments {
  container-type: inline-size;
  grid-column: 2;
  display: grid;
  grid-template-columns: repeat(100, minmax(0, 1fr));
  grid-auto-flow: dense;
  gap: 0.2rem 0;
  margin: -0.2rem 0 0.3rem;
  padding: 0;
  list-style: none;
}
.payments li {
  --columns-per-letter: 3.6;
  --span: calc(var(--letters) * var(--columns-per-letter));
  /* The last grid line is 101. Both numbers are rounded, so the limit is a little under that. */
  grid-column: clamp(1, var(--mark) + 1 - var(--span) / 2, 100.99 - var(--span)) / span var(--span);
  margin: 0;
  line-height: 1.2;
  text-align: center;
  overflow-wrap: anywhere;
}
@container (min-width: 16rem) { .payments li { --columns-per-letter: 2.9 } }
@container (min-width: 24rem) { .payments li { --columns-per-letter: 1.95 } }
@container (min-width: 34rem) { .payments li { --columns-per-letter: 1.4 } }
.payments strong { display: block; font-weight: 600 }
.declined .payments strong { font-weight: 400 }

.bill { width: 0.75rem; height: 0.7rem; background: var(--foreground); clip-path: polygon(0 0, 100% 0, 50% 100%) }
.bill.income { background: var(--primary-text); clip-path: polygon(0 100%, 100% 100%, 50% 0) }

.legend { display: flex; flex-wrap: wrap; gap: 0.2rem 1.1rem; margin: 0.6rem 0 0 var(--gutter); color: var(--muted-foreground); font-size: 0.72rem }
.legend span { display: flex; gap: 0.35rem; align-items: center }
.legend .window, .legend .work { width: 1.1rem; height: 0.7rem }
.legend .wait { width: 1.1rem }

@media (max-width: 40rem) {
  .name, .track { grid-column: 2 }
  .track { height: 1.4rem; margin-bottom: 0.2rem }
}
