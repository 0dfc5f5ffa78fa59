.report { display: grid; grid-template-columns: 17rem minmax(0, 1fr); gap: 2.5rem; align-items: start; max-width: none }
.tools { display: grid; gap: 0.9rem }
.tools > * { margin-block: 0 }
.tools button, .send { width: 100% }
h1 { font-size: 1.6rem }

/* The button comes after the figures, and moves up under the tools where those are beside them. */
@media (width >= 56rem) {
  form.report { grid-template-rows: auto 1fr; row-gap: 0 }
  .figures { grid-area: 1 / 2 / span 2 }
  .send { margin-top: 0.9rem }
}

@media (width < 56rem) {
  .report { grid-template-columns: minmax(0, 1fr); gap: 1.5rem }
}

@media print {
  .report { display: block }
  .tools, .send { display: none }
}
