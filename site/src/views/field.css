.field { display: grid; grid-template: auto minmax(0, 1fr) / minmax(0, 1fr); height: 100dvh }

header {
  display: flex;
  gap: 0.5rem;
  align-items: center;
  padding: 0.5rem 1.25rem 0.5rem 0.5rem;
  border-bottom: 1px solid var(--border);
}
h1 { flex: 1; font-size: 1.3rem }

ol { display: flex; gap: 1.1rem; margin: 0; padding: 0; list-style: none; counter-reset: stage }
li { display: flex; gap: 0.4rem; align-items: center; margin: 0; color: var(--muted-foreground) }
li::before {
  counter-increment: stage;
  content: counter(stage);
  display: grid;
  place-items: center;
  width: 1.4rem;
  height: 1.4rem;
  border: 1px solid;
  border-radius: 50%;
  font-size: 0.75rem;
}
li.done::before { content: "✓"; color: var(--gained) }
li[aria-current] { color: var(--foreground); font-weight: 700 }
li[aria-current]::before { border: 0; background: var(--primary); color: var(--primary-foreground) }

main { display: grid; grid-template: minmax(0, 1fr) / minmax(0, 1fr) clamp(min(18rem, 52%), 48%, 27rem) }

@media (max-width: 760px) {
  h1 { font-size: 1.1rem }
  ol { gap: 0.25rem }
  li span { position: absolute; clip-path: inset(50%); width: 1px; overflow: hidden }
}

@media (max-width: 380px) {
  header { gap: 0.25rem; padding-right: 0.5rem }
  h1 { font-size: 1rem }
}

@media (max-width: 900px) and (orientation: portrait) {
  main { grid-template: minmax(0, 1.1fr) minmax(0, 1fr) / minmax(0, 1fr) }
}
