.pace-chart { width: 100%; height: auto; fill: none; stroke-linejoin: round }
.axis { stroke: var(--rule); stroke-width: 1.5 }
.area { fill: var(--grant); opacity: 0.12 }
.plan { stroke: var(--muted-foreground); stroke-width: 1.2; stroke-dasharray: 4 4 }
.gap { stroke: var(--status); stroke-width: 4 }
.done { stroke: var(--grant); stroke-width: 2 }
.goal { fill: var(--sheet); stroke: var(--muted-foreground); stroke-width: 1.5 }
.now { fill: var(--grant); stroke: var(--sheet); stroke-width: 1.5 }
