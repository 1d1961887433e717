section { display: grid; grid-template-columns: minmax(0, 1fr); gap: 0.7rem }
h2 { font-size: 1.15rem }
.variable { display: grid; grid-template-columns: minmax(0, 1fr); gap: 0.45rem; padding-top: 0.7rem; border-top: 1px solid var(--border) }
header { display: flex; align-items: center; justify-content: space-between; gap: 0.5rem }
header code { color: var(--ink); font-size: 1rem; font-weight: 600 }
header > :last-child { flex-shrink: 0 }
.levels { display: flex; flex-wrap: wrap; align-items: center; gap: 0.3rem }
.levels span { margin-inline-end: 0.2rem }
.levels select { flex: 1; width: 0 }
.levels button { max-width: 100%; height: auto; border-radius: 1rem; white-space: normal; overflow-wrap: anywhere }
.levels button[aria-pressed="true"] { background: var(--ink); border-color: var(--ink); color: var(--sheet) }
