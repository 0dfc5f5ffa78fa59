p, li { overflow-wrap: anywhere }
ul { margin: 0; padding: 0; list-style: none }
li { margin: 0; padding-block: 0.4rem; border-top: 1px solid var(--rule) }

/* A long list mustn't bury the questions and the button below it. */
.scrolling { max-height: 11rem; overflow-y: auto }
.scrolling.problems { max-height: 60vh }

/* An edge is shaded while there's more beyond it. The covers scroll with the text. */
.scrolling {
  --shade: color-mix(in srgb, currentColor 25%, transparent);
  background:
    linear-gradient(var(--sheet), var(--sheet)) top / 100% 1rem local,
    linear-gradient(var(--sheet), var(--sheet)) bottom / 100% 1rem local,
    linear-gradient(var(--shade), transparent) top / 100% 0.9rem,
    linear-gradient(transparent, var(--shade)) bottom / 100% 0.9rem;
  background-repeat: no-repeat;
}
