.fixed-effect { display: grid; grid-template-columns: minmax(0, 1fr); gap: 0.35rem; padding-block: 0.8rem; border-inline-start: 4px solid var(--absorbed); overflow-wrap: anywhere; break-inside: avoid }
header { display: flex; flex-wrap: wrap; align-items: baseline; gap: 0.1rem 0.8rem }
h3 { font-size: 1rem; font-weight: 600 }
.allowance { font: 1.12rem / 1.5 var(--font-heading) }
