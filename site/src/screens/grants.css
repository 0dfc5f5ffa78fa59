.grant { border-top: 4px solid var(--grant) }
.grant > header > button { flex: none; width: auto }
.grant > header > hgroup { flex: 1; min-width: 0 }
.grant > header { display: flex; flex-wrap: nowrap; align-items: start; justify-content: space-between; gap: 1rem }

.grant > header .badge { margin-inline-start: 0.6rem; font-family: var(--font-sans); vertical-align: middle }
.promises { display: grid; grid-template-columns: repeat(auto-fill, minmax(16rem, 1fr)); gap: 1.5rem 2rem }
.promise { display: grid; gap: 0.25rem; align-content: start }
.promise > header { display: flex; align-items: center; justify-content: space-between }
.promise h3 { font: 500 0.95rem var(--font-sans) }
.count { font: 1.6rem var(--font-heading) }
.count small { font: 0.85rem var(--font-sans); margin-inline-start: 0.4rem }
.ends { display: flex; justify-content: space-between; font-size: 0.78rem }
