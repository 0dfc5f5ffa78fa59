.merge, .moved { display: grid; grid-template-columns: minmax(0, 1fr) auto; gap: 0.6rem; align-items: end }
.moved { align-items: center; overflow-wrap: anywhere }
