.toolbar { display: flex; flex-wrap: wrap; gap: 0.25rem }
dl { display: grid; grid-template-columns: max-content 1fr; gap: 0.45rem 1.2rem; margin-block: 1rem }
dt, dd { margin: 0 }
dt { color: var(--primary-text) }

@media print {
  .toolbar { display: none }
}
