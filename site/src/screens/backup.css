.choices { display: grid; grid-template-columns: repeat(auto-fit, minmax(17rem, 1fr)); gap: 1.25rem }
.card { display: flex; flex-direction: column; align-items: start; gap: 0.75rem }
.card > :global(button) { margin-top: auto }
