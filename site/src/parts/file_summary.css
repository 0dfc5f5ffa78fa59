p, li { overflow-wrap: anywhere }
ul { margin: 0; padding: 0; list-style: none }
li { margin: 0; padding-block: 0.4rem; border-top: 1px solid var(--rule) }

/* A long list mustn't bury the questions and the button below it. */
.scrolling { max-height: 11rem; overflow-y: auto }
.problems { max-height: 60vh }
