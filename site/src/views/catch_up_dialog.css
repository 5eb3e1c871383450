h3 { font-size: 1rem }
ul { margin: 0; padding: 0; list-style: none }
li { display: flex; flex-wrap: wrap; gap: 0.3rem 1rem; align-items: center; margin: 0; padding-block: 0.45rem; border-bottom: 1px solid var(--rule) }
li p { flex: 1 1 9rem; overflow-wrap: anywhere }
li label { display: flex; gap: 0.5rem; align-items: center; white-space: nowrap }
.new-day { flex-basis: 100%; justify-content: end }
.new-day input { width: auto }
.jobs input { width: 5.5rem }
.new-date { position: sticky; top: 0; z-index: 1; max-height: 25vh; overflow-y: auto; box-shadow: 0 2px 8px rgb(0 0 0 / 0.2) }
