dl { display: block; margin: 0; padding-block: 0.2rem }
div { padding-block: 0.9rem }
div + div { border-top: 1px solid var(--border) }
dt { margin: 0; color: var(--muted-foreground); font: 1.05rem / 1.5 var(--font-heading) }
dd { margin: 0.2rem 0 0; font: 1.3rem / 1.6 var(--font-heading) }
dl dd :global(code) { font-size: 0.8em }
