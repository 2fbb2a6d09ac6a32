.home { max-width: 72rem; margin: auto; padding: 1.75rem 1.5rem 2.5rem }

header { display: grid; grid-template-columns: 1.35fr 1fr; gap: 3rem; align-items: center }
h1 { font-size: clamp(2.1rem, 4.2vw, 3.1rem); line-height: 1.05 }
h2 { margin: 1.25rem 0 0.75rem; font: 700 1.5rem var(--font-heading) }
.pitch { display: grid; gap: 0.8rem; font-size: 1.1rem }

figure { position: relative; margin: 0 }
figure svg { width: 100%; border-radius: 1rem }
.middle, .shortest { fill: none; stroke-width: 1.1; stroke-linejoin: round }
.middle { stroke: var(--ride) }
.shortest { stroke: var(--line) }

.courses {
  display: grid;
  grid-template-columns: repeat(auto-fit, minmax(14rem, 1fr));
  gap: 1.25rem;
  margin: 0;
  padding: 0;
  list-style: none;
}
li {
  position: relative;
  display: grid;
  grid-template-rows: auto 1fr;
  margin: 0;
  overflow: hidden;
  border: 1px solid var(--border);
  border-radius: 1rem;
  background: var(--card);
}
li svg { width: 100%; aspect-ratio: 16 / 10 }
li div { display: flex; flex-direction: column; gap: 0.3rem; padding: 0.9rem 1rem 1rem }
li button { height: auto; padding-block: 0.2rem; line-height: 1.15; white-space: normal }
li .muted { flex: 1; margin-bottom: 0.4rem }
.best {
  position: absolute;
  top: 0.6rem;
  right: 0.6rem;
  padding: 0.2rem 0.7rem;
  border-radius: 1rem;
  background: #1c7143;
  color: #fff;
  font-weight: 700;
}

@media (max-width: 760px) {
  header { grid-template-columns: 1fr; gap: 1.25rem }
}
