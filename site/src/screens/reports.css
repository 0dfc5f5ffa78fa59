.funders { display: grid; grid-template-columns: repeat(auto-fill, minmax(min(19rem, 100%), 1fr)); gap: 1.25rem }
.funder { display: flex; flex-direction: column; border-top: 4px solid var(--grant) }
.funder > .button { width: 100%; margin-top: auto }
h2 { font-size: 1.15rem }

.trail { margin: 0; padding: 0; list-style: none }
.trail li { position: relative; display: flex; gap: 0.75rem; margin: 0; padding-bottom: 1rem }
.trail small { display: block; color: var(--muted-foreground) }

.trail li > :global(svg) {
  flex: none;
  width: 1.9rem;
  height: 1.9rem;
  padding: 0.42rem;
  border: 1.5px dashed;
  border-radius: 50%;
  color: var(--grant);
}

.trail .sent > :global(svg) { border: 0; background: var(--grant); color: var(--sheet) }

.sent:not(:last-child)::before {
  content: "";
  position: absolute;
  inset: 2.05rem auto 0.15rem 0.9rem;
  border-left: 2px solid var(--rule);
}
