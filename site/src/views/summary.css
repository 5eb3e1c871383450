.summary { display: flex; flex-wrap: wrap; gap: 1rem 3rem; align-items: center }
.verdict { flex: 1 1 22rem }
h2 { font-size: clamp(1.9rem, 4vw, 2.7rem); line-height: 1.1; letter-spacing: -0.02em }
p { margin-top: 0.4rem; font-size: 1.05rem; color: var(--primary-text) }
p.short { color: var(--short) }

dl { display: flex; flex-wrap: wrap; gap: 0.75rem clamp(0.75rem, 2.5vw, 2rem); margin: 0 }
dl > div { padding-inline-start: clamp(0.6rem, 1.5vw, 1rem); border-inline-start: 2px solid var(--rule) }
dt, .detail { color: var(--muted-foreground); font-size: 0.8rem; font-weight: 400 }
dd { margin: 0 }
.figure { font: 600 clamp(1.35rem, 2.5vw, 1.75rem) / 1.2 var(--font-heading) }
