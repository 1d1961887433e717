code { font-size: inherit }
.inked { color: var(--ink) }
