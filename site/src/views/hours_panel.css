.hours-panel { display: grid; grid-template-columns: minmax(0, 1fr); gap: 0.4rem }
.muted { font-size: 0.85rem }
.week, .calendar { display: grid; grid-template-columns: repeat(7, minmax(0, 1fr)); gap: 0.3rem }
.week { margin-bottom: 0.7rem }
.week input { min-width: 0; padding-inline: 0.45rem }
.calendar { margin: 0; padding: 0; list-style: none }
.more { justify-self: center; margin-top: 0.4rem }

.day {
  display: flex;
  flex-direction: column;
  gap: 0.2rem;
  min-height: 4.4rem;
  margin: 0;
  padding: 0.25rem 0.3rem 0.3rem;
  border: 1px solid var(--rule);
  border-radius: 8px;
  font-size: 0.72rem;
  line-height: 1.25;
  overflow-wrap: anywhere;
}
.day.off { background: var(--paper) }
.day label { display: flex; flex-wrap: wrap; gap: 0.2rem; align-items: center; justify-content: space-between; color: var(--muted-foreground); font-size: inherit }
.day input { flex: none; width: 2.3rem; height: 1.5rem; min-height: 0; padding: 0; border-color: var(--rule); border-radius: 5px; font-size: inherit; text-align: center }
.day input.unusual { border-color: var(--primary-text); color: var(--primary-text); font-weight: 700 }
.weekday { display: none }

.work { overflow: hidden; max-height: 3lh }
.share { display: block; min-width: 3px; height: 0.5rem; margin-bottom: 0.1rem; border-radius: 3px; background: var(--ink) }
.due { padding: 0.1rem; border: 1.5px solid var(--ink); border-radius: 5px; font-size: 0.68rem; text-align: center }
.short { display: flex; gap: 0.2rem; align-items: center; margin-top: auto; color: var(--short); font-weight: 600 }

@media (max-width: 40rem) {
  .calendar { grid-template-columns: repeat(2, minmax(0, 1fr)) }
  .past { display: none }
  .weekday { display: inline }
  .day { font-size: 0.8rem }
  .day input { width: 3rem; height: 1.9rem; font-size: 1rem }
}
