main { max-width: 78rem; margin: 0 auto; padding: 1.5rem clamp(0.75rem, 3vw, 2rem) 3rem; display: grid; grid-template-columns: minmax(0, 1fr); gap: 1.25rem }
header { display: flex; flex-wrap: wrap; justify-content: space-between; align-items: center; gap: 0.75rem }
h1 { font-size: clamp(1.6rem, 4vw, 2.2rem); letter-spacing: -0.01em }
hgroup p { color: var(--muted-foreground) }

.bench { display: grid; grid-template-columns: 23rem minmax(0, 1fr); align-items: start; gap: 1.25rem }

/* The baselines stay within reach while the explanations scroll by. */
@media screen and (min-width: 56.01rem) {
  aside { position: sticky; top: 0.75rem; max-height: calc(100dvh - 1.5rem); overflow-y: auto }
}

@media (max-width: 56rem) {
  .bench { grid-template-columns: minmax(0, 1fr) }

  /* The rows go last, so that the baselines are next to what they change. */
  .bench > aside { display: contents }
  aside > :global(.sample) { order: 1 }
}
