@import "stet/look";

@palette { color: #1f4e79; gray: warm }

:root {
  --radius: 8px;
  --font-size: 15px;
  --font-heading: "Iowan Old Style", "Palatino Linotype", Palatino, Georgia, "Liberation Serif", serif;
  --font-code: ui-monospace, "SF Mono", Menlo, Consolas, "DejaVu Sans Mono", monospace;

  --paper: light-dark(#f7f4ed, #15171b);
  --sheet: light-dark(#fff, #1e2127);
  --alarm: light-dark(#b3261e, #ff9d94);
  --absorbed: light-dark(#6a3ab2, #cba9ff);
  --caution: light-dark(#855b00, #f0c661);
  --calm: light-dark(#23693f, #86d6a2);
}

body { background: var(--paper) }
h1, h2, h3, p { margin: 0 }
h1, h2 { font-family: var(--font-heading) }
code { font-family: var(--font-code); background: none; border: 0; padding: 0; overflow-wrap: anywhere }

/* A variable has the same color wherever it appears. */
.ink-none { --ink: var(--foreground) }
.ink-0 { --ink: light-dark(#0a62b5, #82bfff) }
.ink-1 { --ink: light-dark(#a84a00, #ffb273) }
.ink-2 { --ink: light-dark(#0b7261, #68d8c0) }
.ink-3 { --ink: light-dark(#7a3fc0, #cba9ff) }
.ink-4 { --ink: light-dark(#ab2a78, #ff9ed4) }
.ink-5 { --ink: light-dark(#5b6b00, #c5d86a) }

.pile { display: grid; grid-template-columns: minmax(0, 1fr); gap: 0.75rem; padding: 0 }
.sheet { background: var(--sheet); border: 1px solid var(--border); border-radius: 12px; padding: 1rem }
.note { color: var(--muted-foreground); font-size: 0.85rem; overflow-wrap: anywhere }
.kind { color: var(--muted-foreground); font-size: 0.72rem; letter-spacing: 0.06em; text-transform: uppercase }

.redundant { --tone: var(--alarm) }
.absorbed { --tone: var(--absorbed) }
.too_close, .near { --tone: var(--caution) }
.too_few_rows { --tone: var(--muted-foreground) }
.verdict { padding: 0.1rem 0.55rem; border-radius: 1rem; background: var(--tone); color: var(--sheet); font-size: 0.78rem; font-weight: 600; white-space: nowrap }

.figures { --background: var(--sheet); margin: 0; padding: 0; background: var(--sheet); border: 1px solid var(--border); border-radius: 10px }
.figures td { height: 2rem; padding-block: 0.2rem; font-family: var(--font-code); font-size: 0.85rem }
