.sample { --code-min-height: 6rem; --code-max-height: 19rem; display: grid; grid-template-columns: minmax(0, 1fr); gap: 0.7rem }
header { display: flex; align-items: center; gap: 0.4rem }
h2 { flex: 1; font-size: 1.15rem }
.problem { color: var(--alarm); overflow-wrap: anywhere }

/* It keeps its room while it's hidden, so that nothing moves under a click that takes the focus. */
.keys { visibility: hidden }
.sample:has(:global(textarea:focus)) .keys { visibility: visible }
