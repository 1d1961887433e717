.summary, .outcome { display: flex; flex-wrap: wrap; align-items: baseline; gap: 0.2rem 0.9rem; overflow-wrap: anywhere }
h2 { font-size: 1.5rem }
.alarm { color: var(--alarm) }
.caution { color: var(--caution) }
.calm { color: var(--calm) }
.absorption { color: var(--absorbed) }
