.certificate {
  --verdict: var(--gained);
  display: grid;
  gap: 0.2rem;
  padding: 0.9rem 1rem;
  border: 4px double var(--verdict);
  border-radius: 0.6rem;
  background: var(--card);
  text-align: center;
}
.certificate.short { --verdict: var(--lost) }
.certificate h2 { color: var(--verdict) }
.certificate p { text-wrap: balance }
.length { font-size: 2.3rem; font-weight: 700; line-height: 1.15 }

@media (prefers-reduced-motion: no-preference) {
  .certificate { animation: stamp 0.35s ease-out }
}
@keyframes stamp {
  from { transform: scale(1.08) rotate(-2deg) }
}

h3 { margin-top: 0.4rem; font: 700 1.2rem var(--font-heading) }

dl { display: block; margin: 0; font-variant-numeric: tabular-nums }
dl div { display: flex; justify-content: space-between; gap: 1rem; padding: 0.2rem 0.45rem }
dt, dd { margin: 0; color: inherit; font: inherit }
.ledger div:last-child { border-top: 1px solid; font-weight: 700 }
