.board { display: grid; gap: 1.4rem; container-type: inline-size }
.grant-pace { display: grid; gap: 0.55rem }
.grant-pace > header { display: flex; align-items: baseline; justify-content: space-between; gap: 1rem }
.grant-pace > header small { flex: none }
h2 { font-size: 1.15rem }

.pace {
  display: grid;
  grid-template: "measure number bar status" / 7.5rem 5.8rem 1fr 5.8rem;
  column-gap: 0.8rem;
  align-items: center;
}

.measure { grid-area: measure }
.number { grid-area: number; text-align: end; white-space: nowrap }
.pace > :global(.badge) { grid-area: status; justify-self: end }
.advice { grid-column: 3 / -1 }

.bar { grid-area: bar; position: relative; height: 0.7rem; border-radius: 1rem; background: var(--rule) }
.done, .short { position: absolute; inset-block: 0; border-radius: inherit }
.done { background: var(--grant) }
.short { background: repeating-linear-gradient(120deg, var(--status) 0 2px, transparent 2px 5px) }
.due { position: absolute; inset-block: -0.25rem; width: 2px; margin-left: -1px; background: var(--foreground) }

.coverage { margin-top: -0.55rem }
.coverage, .key { font-size: 0.85rem }
.shifts { display: grid; gap: 0.3rem; padding-top: 1rem; border-top: 1px solid var(--rule); font-size: 0.92rem }
.shifts h3 { font: 600 0.92rem var(--font-sans) }
.shifts :global(.grant-name) { margin-inline-start: 0.2em }

@container (width < 30rem) {
  .pace { grid-template: "measure number status" "bar bar bar" / 1fr auto 5.2rem; row-gap: 0.45rem }
  .advice { grid-column: 1 / -1 }
  .grant-pace { gap: 0.9rem }
  .coverage { margin-top: -0.8rem }
}

@media (prefers-reduced-motion: no-preference) {
  .done { transition: width 0.5s }
}
