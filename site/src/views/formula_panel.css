.panel { display: grid; grid-template-columns: minmax(0, 1fr); gap: 1rem; padding: 1.1rem clamp(0.9rem, 2vw, 1.5rem) 1.25rem; border-radius: 16px; background: #172536; color: #f2efe8 }
.caption { color: #a9b8c9; font-size: 0.75rem; letter-spacing: 0.08em; text-transform: uppercase }
textarea { min-height: 0; padding: 0.55rem 0.8rem; resize: none; background: #0e1824; border-color: #4a6079; color: #fff; font: clamp(1.05rem, 2.6vw, 1.7rem) / 1.35 var(--font-code) }

.complaint { display: grid; gap: 0.3rem; padding-inline-start: 0.8rem; border-inline-start: 3px solid #ff9d94 }
.complaint code { white-space: pre-wrap }
mark { background: #ff9d94; color: #172536; border-radius: 3px }
mark:empty::after { content: "?"; padding: 0 0.2em }

.steps, ul { display: flex; flex-wrap: wrap; margin: 0; padding: 0; list-style: none }
.steps { gap: 0.9rem 1.5rem }
ul { gap: 0.4rem }
li { margin: 0; min-width: 0 }
small { color: #a9b8c9; font-size: 0.78rem }
.step > p { display: flex; flex-wrap: wrap; align-items: baseline; column-gap: 0.6rem }

/* A bracket gathers the terms that one piece of the formula makes. */
.step > p::after { content: ""; flex-basis: 100%; height: 6px; margin: 0.25rem 0; border: 1px solid #6b819a; border-bottom: 0; border-radius: 5px 5px 0 0 }

.term { display: grid; flex-grow: 1; padding: 0.35rem 0.7rem; border: 1px dashed #6b819a; border-radius: 8px }
.term b { font-weight: 500; text-decoration: line-through }
.kept { background: #24374e; border-color: transparent }
.kept b { text-decoration: none }
