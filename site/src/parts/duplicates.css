.duplicates { --gap: 0.25rem; padding-bottom: 0.6rem; border-color: var(--slipping) }
li { flex-wrap: wrap; align-items: center }
li > div { min-width: 12rem }
