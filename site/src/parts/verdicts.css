.verdicts { display: grid; gap: 0.5rem; margin: 0; padding: 0; list-style: none }
li { display: flex; gap: 0.5rem; color: var(--muted-foreground) }
li > :global(svg) { flex: none; margin-top: 0.2rem }
li small { display: block }
.counted { color: var(--foreground); font-weight: 600 }
.counted > :global(svg) { color: var(--good) }
.counted small { font-weight: 400; color: inherit }
