@import "stet/look";

@palette { color: #2f6b57; gray: warm }

:root {
  --radius: 10px;
  --font-size: 15px;
  --font-heading: "Iowan Old Style", "Palatino Linotype", Palatino, Georgia, serif;
  --paper: light-dark(#faf6ee, #171512);
  --sheet: light-dark(#fff, #211e1a);
  --rule: light-dark(#e6dfd1, #38332c);
  --good: light-dark(#2f7d57, #6cc79b);
  --slipping: light-dark(#b97a0c, #e8b04f);
  --behind: light-dark(#bf3f2c, #f08a78);
}

@media screen {
  body { background: var(--paper) }
}

h1, h2, .brand { font-family: var(--font-heading); letter-spacing: 0 }
h1 { font-size: 2rem; line-height: 1.15 }
h2 { font-size: 1.3rem }
h2, .grant-name { overflow-wrap: anywhere }

.brand { font-size: 1.25rem }
.brand img { width: 1.6rem; height: 1.6rem }

.card {
  background: var(--sheet);
  border: 1px solid var(--rule);
  border-radius: 14px;
  padding: 1.25rem;
}

/* Cards, dialogs and notices space their contents with gaps. */
:where(.card, aside, form) :where(p, h2, h3, header) { margin-block: 0 }
fieldset .row { --gap: 1.5rem }

/* Each grant keeps one color on every screen. Green, amber and red are left for the pace. */
.grant-0 { --grant: light-dark(#2d62b3, #86b2f5) }
.grant-1 { --grant: light-dark(#8f3f97, #d79be0) }
.grant-2 { --grant: light-dark(#0d7c8a, #5fcbd9) }
.grant-3 { --grant: light-dark(#7a5a36, #d1ae85) }
.grant-4 { --grant: light-dark(#5b4fc4, #aaa2f7) }
.grant-5 { --grant: light-dark(#55636e, #a9b8c4) }

.grant-name::before {
  content: "";
  display: inline-block;
  width: 0.6em;
  height: 0.6em;
  margin-inline-end: 0.45em;
  border-radius: 2px;
  background: var(--grant);
}

.met, .on_pace { --status: var(--good) }
.slipping { --status: var(--slipping) }
.behind, .missed { --status: var(--behind) }

.fields {
  display: grid;
  grid-template-columns: repeat(auto-fit, minmax(var(--field-width, 8.5rem), 1fr));
  gap: 0.9rem;
  align-items: start;
}

.targets { --field-width: 7.4rem }
.field { display: grid; gap: 0.35rem }
.problem { color: var(--behind); font-weight: 500 }
dialog.roomy { width: min(36rem, 100vw - 2rem) }
dialog.confirm p { white-space: pre-line }
dialog p, .toast { overflow-wrap: anywhere }
footer .start { margin-inline-end: auto }

/* A table shows what opens only on hover, which a phone doesn't have. */
button.row-link { color: var(--primary-text); text-decoration: underline }

/* This dialog is the last thing in another, whose last child otherwise loses its margin. */
dialog.which-area { margin-block: auto; overflow-wrap: anywhere }
dialog.which-area footer button { height: auto; max-width: 100%; white-space: normal }
