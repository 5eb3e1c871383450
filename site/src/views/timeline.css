.timeline { --ink: var(--muted-foreground); font-size: 0.78rem }
.lane { display: grid; grid-template-columns: var(--gutter) minmax(0, 1fr); align-items: center; border-radius: 6px }
.lane:hover { background: color-mix(in srgb, var(--ink) 7%, transparent) }
.name { overflow: hidden; padding-inline-end: 0.5rem; text-overflow: ellipsis; white-space: nowrap }
.declined { color: var(--muted-foreground) }

.track { position: relative; height: 1.75rem }
.track > span { position: absolute; top: 50%; translate: 0 -50% }

.window { height: 1rem; border-radius: 4px; background: color-mix(in srgb, var(--ink) 20%, transparent) }
.declined .window { border: 1.5px dashed var(--ink); background: none }

/* The shadow closes the hairline gaps between days. */
.work { height: 1rem; background: var(--ink); box-shadow: 0.5px 0 var(--ink) }
.wait { border-top: 2px dotted var(--ink) }

.payday { width: 0.8rem; height: 0.8rem; border: 2px solid var(--ink); border-radius: 50%; background: var(--ink); box-shadow: 0 0 0 1.5px var(--sheet) }
.declined .payday { background: var(--sheet) }
.track > .payday, .track > .bill { translate: -50% -50% }

.track > .amount { padding-inline: 0.2rem; border-radius: 4px; background: var(--sheet); font-weight: 600; translate: 0.55rem -50% }
.track > .amount.before { translate: calc(-100% - 0.5rem) -50% }
.declined .track > .amount { font-weight: 400 }
.payments { grid-column: 2; display: flex; flex-wrap: wrap; gap: 0 0.9rem; margin: -0.2rem 0 0.3rem; padding: 0; list-style: none; font-weight: 600 }
.payments li { margin: 0 }
.declined .payments { font-weight: 400 }

.bill { width: 0.75rem; height: 0.7rem; background: var(--foreground); clip-path: polygon(0 0, 100% 0, 50% 100%) }
.bill.income { background: var(--primary-text); clip-path: polygon(0 100%, 100% 100%, 50% 0) }

.legend { display: flex; flex-wrap: wrap; gap: 0.2rem 1.1rem; margin: 0.6rem 0 0 var(--gutter); color: var(--muted-foreground); font-size: 0.72rem }
.legend span { display: flex; gap: 0.35rem; align-items: center }
.legend .window, .legend .work { width: 1.1rem; height: 0.7rem }
.legend .wait { width: 1.1rem }

@media (max-width: 40rem) {
  .name, .track { grid-column: 2 }
  .track { height: 1.4rem; margin-bottom: 0.2rem }
}
