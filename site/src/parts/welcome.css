.welcome {
  display: grid;
  grid-template-columns: repeat(auto-fit, minmax(min(22rem, 100%), 1fr));
  gap: 2rem 3.5rem;
  align-items: center;
  padding-block: 1.5rem;
}

h1 { font-size: clamp(2.1rem, 5vw, 3.1rem) }
.lead { font-size: 1.15rem; line-height: 1.55 }
.row { max-width: 26rem }
.row button { flex: auto; min-height: 2.8rem; padding-inline: 1.2rem; font-size: 1rem }

.rules {
  display: grid;
  grid-template-columns: repeat(auto-fit, minmax(15rem, 1fr));
  gap: 1rem;
  padding: 0;
  list-style: none;
}

.rules li { display: grid; gap: 0.4rem; align-content: start; margin: 0 }
.rules :global(svg) { width: 1.5rem; height: 1.5rem; color: var(--primary-text) }

.jars { width: 100%; height: auto; stroke-linecap: round }
.sun { fill: light-dark(#f6e7c4, #2d2718) }
.table { fill: light-dark(#b98a5a, #7d5f40) }
.glass { fill: var(--sheet); stroke: var(--grant); stroke-width: 2.5 }
.filling { fill: var(--grant); opacity: 0.75 }
.lid, .coin { fill: var(--grant) }
.mark { stroke: var(--foreground); stroke-width: 1.5; stroke-dasharray: 4 6 }
.label { fill: #fdf8ee }
.tally { stroke: #3b342a; stroke-width: 2 }
