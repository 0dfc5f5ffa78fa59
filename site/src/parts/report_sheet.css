.sheet { display: grid; gap: 1.5rem; padding: clamp(1.25rem, 4vw, 2.75rem); border-radius: 4px; box-shadow: 0 2px 14px #0000000f }
.sheet > header { display: flex; flex-wrap: wrap; align-items: start; justify-content: space-between; gap: 1rem }
h2 { font-size: 1.6rem; line-height: 1.25 }
.author { font-size: 0.8rem; font-weight: 600; letter-spacing: 0.08em; text-transform: uppercase; color: var(--primary-text) }
.period { color: var(--muted-foreground) }
.notes { display: grid; gap: 0.5rem; font-size: 0.9rem; color: var(--muted-foreground) }

.stamp {
  padding: 0.2rem 0.7rem;
  border: 2px solid;
  border-radius: 6px;
  color: var(--good);
  font-size: 0.8rem;
  font-weight: 700;
  letter-spacing: 0.08em;
  text-transform: uppercase;
  rotate: -3deg;
}

.draft { color: var(--behind); border-style: dashed }

@media print {
  .sheet { padding: 0; border: 0; box-shadow: none }
}
