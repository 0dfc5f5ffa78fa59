.duplicates { border-inline-start: 4px solid var(--slipping) }
li { flex-wrap: wrap }
li > div { min-width: 12rem }
