.example {
  display: flex;
  align-items: center;
  justify-content: space-between;
  gap: 1rem;
  padding: 0.5rem 0.5rem 0.5rem 1rem;
  border-radius: var(--radius);
  background: light-dark(#f6e7c4, #3a3018);
}

.example button { flex: none }

@media print {
  .shell > header, .example button, main > :global(.alert) { display: none }
}
