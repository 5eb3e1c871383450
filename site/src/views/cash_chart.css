.chart { padding: 0 0 1.6rem var(--gutter) }
.caption { display: flex; gap: 1rem; margin-bottom: 0.75rem; font-size: 0.875rem }
.key { flex: 1; overflow: hidden; text-align: end; text-overflow: ellipsis; white-space: nowrap }
.key::before { content: ""; display: inline-block; width: 1.4rem; margin-inline-end: 0.4rem; border-top: 2px dashed var(--ink); vertical-align: middle }
.readout { font-weight: 600; font-variant-numeric: tabular-nums }
.readout.short { color: var(--short) }

.plot { position: relative; height: clamp(11rem, 29vh, 19rem); cursor: crosshair; touch-action: pan-y; user-select: none }
.plot > *, .plot span { position: absolute; pointer-events: none }
.plot span { color: var(--muted-foreground); font-size: 0.72rem; white-space: nowrap }

svg { width: 100%; height: 100%; overflow: visible }
path { vector-effect: non-scaling-stroke; stroke-linejoin: round }
.cash { fill: none; stroke: var(--primary-text); stroke-width: 2.5 }
.what-if { fill: none; stroke: var(--ink); stroke-width: 2; stroke-dasharray: 5 4 }
.above { fill: var(--primary-text); opacity: 0.13 }
.below { fill: var(--short); opacity: 0.4 }

.money-tick { inset-inline: 0; border-top: 1px solid color-mix(in srgb, var(--rule) 65%, transparent) }
.money-tick span { right: calc(100% + 0.5rem); translate: 0 -50% }
.date-tick { top: 100%; padding: 0.25rem 0 0 0.25rem; border-left: 1px solid var(--rule) }

.floor { inset-inline: 0; border-top: 1.5px dashed var(--short) }
.plot .floor span { right: 0; bottom: 0.1rem; color: var(--short); font-weight: 600 }

.cursor { inset-block: 0; border-left: 1px dotted var(--muted-foreground) }
.cursor span {
  width: 0.7rem;
  height: 0.7rem;
  border: 2px solid var(--primary-text);
  border-radius: 50%;
  background: var(--sheet);
  translate: -50% -50%;
}

@media (max-width: 40rem) {
  .minor { display: none }
  .caption { display: block; min-height: 2lh; margin-left: calc(-1 * var(--gutter)); font-size: 0.8rem }
  .key { text-align: start }
}
