@import "stet/look";

@palette { color: #c8461b; gray: warm }

:root {
  --font-heading: "Iowan Old Style", "Palatino Linotype", Palatino, Georgia, "Liberation Serif", serif;
  --paper: light-dark(#faf6ec, #1d1b18);
  --tint: light-dark(#f1e9d4, #2e2a23);
  --lost: light-dark(#b92c22, #ff8d80);
  --gained: light-dark(#1c7143, #6fd39b);

  /* The map is always in daylight, so these are the same in dark mode. */
  --land: #ccdaa9;
  --ink: #23272f;
  --ride: #4fd2ff;
  --line: #ffd431;
  --off-limits: #ff3b5c;
}

html, body { background: var(--paper) }
h1, h2, h3, p { margin: 0 }

.land { display: block; background: var(--land) }

.eyebrow {
  color: var(--primary-text);
  font-size: 0.78rem;
  font-weight: 700;
  letter-spacing: 0.09em;
  text-transform: uppercase;
}

.legend {
  position: absolute;
  bottom: 0.75rem;
  left: 0.75rem;
  display: flex;
  flex-wrap: wrap;
  gap: 0 1rem;
  max-width: calc(100% - 5rem);
  padding: 0.35rem 0.75rem;
  border-radius: 0.6rem;
  background: var(--ink);
  color: #fff;
  font-size: 0.82rem;
  pointer-events: none;
}
.legend span::before {
  content: "";
  display: inline-block;
  width: 1.1rem;
  height: 3px;
  margin-right: 0.4rem;
  vertical-align: middle;
  background: var(--key);
}
.key-ride { --key: var(--ride) }
.key-line { --key: var(--line) }
.key-off-limits { --key: var(--off-limits) }

/* The notebook's pages share these. They go by the notebook's own width, and not by the window's,
   since beside the map it has only about half of that. */
.notebook {
  --margin: 1.25rem;
  container: notebook / inline-size;
  display: flex;
  flex-direction: column;
  gap: 0.85rem;
  padding: var(--margin) var(--margin) 0;
  overflow-y: auto;
  scroll-padding-bottom: 6rem; /* Keeps the focused control clear of the footer. */
  border-left: 1px solid var(--border);
  outline: none;
}
@media (max-width: 760px) {
  .notebook { --margin: 0.75rem }
}
.notebook > * { flex: none }
.notebook h2 { font: 700 1.6rem / 1.15 var(--font-heading) }
.notebook ul { margin: 0; padding-left: 1.1rem }
.notebook :is(th, td) { padding: 0.3rem 0.45rem; height: auto }
.notebook footer {
  position: sticky;
  bottom: 0;
  z-index: 3;
  display: flex;
  gap: 0.5rem;
  margin: auto calc(-1 * var(--margin)) 0;
  padding: 0.75rem var(--margin);
  border-top: 1px solid var(--border);
  background: var(--paper);
}
.notebook footer > :last-child { flex: 1 }

/* A button's words wrap, and it's never narrower than the longest of them. */
.notebook footer button:not(.icon) {
  flex-shrink: 1;
  min-width: min-content;
  height: auto;
  padding-block: 0.2rem;
  line-height: 1.15;
  white-space: normal;
}

/* In a narrow table the names give way, so that every figure stays in sight. */
.notebook td:first-child { white-space: normal; overflow-wrap: anywhere }
.notebook td:has(> .icon) { padding-inline: 0 }
@container notebook (max-width: 23.5rem) {
  .notebook :is(th, td) { padding-inline: 0.2rem }
}
@container notebook (max-width: 18rem) {
  .notebook td { font-size: 0.8125rem }
  .notebook footer button { font-size: 0.875rem }
}

.sum { display: grid; padding: 0.6rem 0.85rem; border-radius: 0.6rem; background: var(--tint) }
.sum strong { font-size: 1.3rem }
.blank {
  padding: 1rem;
  border: 1px dashed var(--input);
  border-radius: 0.6rem;
  color: var(--muted-foreground);
  text-align: center;
}

.lost { color: var(--lost) }
.gained { color: var(--gained) }
