.grant { border-top: 4px solid var(--grant) }
.grant > header { display: flex; align-items: start; justify-content: space-between; gap: 1rem }
