ol { display: grid; grid-template-columns: minmax(0, 1fr); gap: 0.6rem; margin: 0; padding: 0; list-style: none }
.coefficient { display: grid; grid-template-columns: auto minmax(0, 1fr) auto; align-items: start; gap: 0.6rem 0.9rem; margin: 0; padding-block: 0.8rem; break-inside: avoid }
.coefficient > :global(.beta) { min-width: 1.7rem; font-size: 1.35rem; line-height: 1.1 }
.words { display: grid; gap: 0.35rem }
header { display: flex; flex-wrap: wrap; align-items: baseline; gap: 0.1rem 0.8rem }
h3 { font-size: 1rem; font-weight: 600 }
.meaning { font: 1.12rem / 1.5 var(--font-heading); overflow-wrap: anywhere }
.flagged { border-color: var(--tone) }
.shared { color: var(--caution) }
