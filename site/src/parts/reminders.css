.reminders { display: flex; flex-wrap: wrap; gap: 0.5rem; margin: 0; padding: 0; list-style: none }
.reminders:empty { display: none }
li { margin: 0 }

a {
  display: flex;
  align-items: center;
  gap: 0.45rem;
  padding: 0.4rem 0.85rem;
  border: 1px solid var(--slipping);
  border-radius: 2rem;
  background: var(--sheet);
  color: inherit;
  font-size: 0.92rem;
  text-decoration: none;
}

a:hover { background: color-mix(in srgb, var(--slipping) 12%, var(--sheet)) }
a > :global(svg) { flex: none; color: var(--slipping) }
