.report { display: grid; grid-template-columns: 17rem minmax(0, 1fr); gap: 2.5rem; align-items: start }
.tools { display: grid; gap: 0.9rem }
.tools > * { margin-block: 0 }
.tools button { width: 100% }
h1 { font-size: 1.6rem }

@media (width < 56rem) {
  .report { grid-template-columns: minmax(0, 1fr); gap: 1.5rem }
}

@media print {
  .report { display: block }
  .tools { display: none }
}
