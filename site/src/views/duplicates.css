.findings, .finding { display: grid; grid-template-columns: minmax(0, 1fr); gap: 0.45rem }
.findings > button { justify-self: start }
.finding { padding: 0.75rem 1rem; border: 1px solid color-mix(in srgb, var(--tone) 35%, var(--sheet)); border-radius: 12px; background: color-mix(in srgb, var(--tone) 6%, var(--sheet)); overflow-wrap: anywhere }
header { display: flex; flex-wrap: wrap; align-items: baseline; gap: 0.3rem 0.7rem }
.equation { font-size: 0.95rem }
