.parts { display: grid; gap: 0.6rem; justify-items: start; outline: none }
.parts h3 { font-size: 1rem }
.part { display: grid; grid-template-columns: minmax(0, 1fr) minmax(8.5rem, 1fr) auto; gap: 0.5rem; width: 100% }
.part input { min-width: 0 }
.balance { font-weight: 600 }
.balance.over { color: var(--short) }
