code { font-size: inherit }
.inked { color: var(--ink) }
.in-prose { font-size: 0.84em }
.beta { font-family: var(--font-heading); font-style: italic; white-space: nowrap }
sub { font-size: 0.68em; font-style: normal; line-height: 0 }
.baseline { padding: 0 0.4em; border-radius: 1em; background: color-mix(in srgb, var(--ink) 14%, transparent) }

@media (prefers-reduced-motion: no-preference) {
  .baseline { animation: light-up 1s ease-out }
}

@keyframes light-up {
  from { box-shadow: 0 0 0 5px color-mix(in srgb, var(--ink) 35%, transparent) }
}
