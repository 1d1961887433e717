header { display: flex; align-items: center; justify-content: space-between; gap: 0.75rem }
button { flex-shrink: 0 }
.matrix :global(:is(th, td)) { padding-inline: 0.6rem; font-size: 0.85rem }
.zero { color: var(--muted-foreground) }
.matrix :global(td.made) { background: color-mix(in srgb, var(--alarm) 14%, var(--sheet)); font-weight: 600 }
.matrix :global(td.maker) { background: color-mix(in srgb, #3b8fe0 14%, var(--sheet)) }
.matrix :global(td.almost-made) { background: color-mix(in srgb, #e0a92b 20%, var(--sheet)) }
.matrix :global(td.short-of-rows) { background: color-mix(in srgb, var(--muted-foreground) 16%, var(--sheet)) }
.matrix :global(td.absorbed) { background: color-mix(in srgb, var(--absorbed) 16%, var(--sheet)) }
