.state { display: inline-flex; align-items: center; gap: 0.35rem }
