@import "stet/look";

@palette { color: #c8461b; gray: warm }

:root {
  --font-heading: "Iowan Old Style", "Palatino Linotype", Palatino, Georgia, "Liberation Serif", serif;
  --paper: light-dark(#faf6ec, #1d1b18);
  --lost: light-dark(#b92c22, #ff8d80);
  --gained: light-dark(#1c7143, #6fd39b);

  /* The map is always in daylight, so these are the same in dark mode. */
  --land: #ccdaa9;
  --ink: #23272f;
  --ride: #4fd2ff;
  --line: #ffd431;
  --off-limits: #ff3b5c;
}

body { background: var(--paper) }
p { margin: 0 }

.land { display: block; background: var(--land) }

.eyebrow {
  color: var(--primary-text);
  font-size: 0.78rem;
  font-weight: 700;
  letter-spacing: 0.09em;
  text-transform: uppercase;
}

.legend {
  position: absolute;
  bottom: 0.75rem;
  left: 0.75rem;
  display: flex;
  flex-wrap: wrap;
  gap: 0 1rem;
  max-width: calc(100% - 5rem);
  padding: 0.35rem 0.75rem;
  border-radius: 0.6rem;
  background: var(--ink);
  color: #fff;
  font-size: 0.82rem;
  pointer-events: none;
}
.legend span::before {
  content: "";
  display: inline-block;
  width: 1.1rem;
  height: 3px;
  margin-right: 0.4rem;
  vertical-align: middle;
  background: var(--key);
}
.key-ride { --key: var(--ride) }
.key-line { --key: var(--line) }
.key-off-limits { --key: var(--off-limits) }
