.day {
  display: grid;
  grid-template: "form board" auto "latest board" 1fr / minmax(0, 5fr) minmax(0, 7fr);
  gap: 1.25rem;
  align-items: start;
}

.day > :global(.log-form) { grid-area: form }
.day > :global(.board) { grid-area: board }
.latest { grid-area: latest; --gap: 0.25rem; padding-bottom: 0.6rem }
.latest li { display: flex; align-items: center; gap: 0.75rem }
.latest li > :global(svg) { flex: none; color: var(--muted-foreground) }
.latest li > div { flex: 1; min-width: 0; overflow-wrap: anywhere }

@media (width < 56rem) {
  .day { grid-template: "form" "board" "latest" / minmax(0, 1fr) }
}
