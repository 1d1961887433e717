.toolbar { display: flex; flex-wrap: wrap; gap: 0.25rem }
.guide { width: min(42rem, 100vw - 2rem); max-width: none }
dl { display: grid; align-items: baseline; grid-template-columns: max-content 1fr; gap: 0.45rem 1.2rem; margin-block: 1rem }
dt, dd { margin: 0 }
dt { color: var(--primary-text) }

@media print {
  .toolbar { display: none }
}
