.areas { flex-wrap: wrap; gap: 0.25rem; height: auto }
.areas :global(input) { flex: 1 1 8rem }

.chip {
  display: inline-flex;
  align-items: center;
  gap: 0.25rem;
  margin-block: 0.2rem;
  padding-inline-start: 0.5rem;
  border-radius: 6px;
  background: var(--rule);
  overflow-wrap: anywhere;
}

.chip button { display: inline-flex; padding: 0.3rem }
