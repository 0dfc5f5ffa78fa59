.log-form { max-width: none; gap: 0.85rem }
.log-form > button { width: 100%; min-height: 2.9rem; font-size: 1rem }
.preview { display: grid; gap: 0.6rem; padding: 0.9rem; border-radius: var(--radius); background: var(--paper) }
.preview > :global(ul:empty) { display: none }
.history { font-weight: 500 }
