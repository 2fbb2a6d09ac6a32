.dashboard, .mini-map {
  padding: 0.5rem;
  border-radius: 0.8rem;
  background: #23272fee;
  box-shadow: 0 2px 10px #0004;
}

.dashboard { flex: none; display: grid; gap: 0.3rem; color: #fff; font-variant-numeric: tabular-nums }
p { display: flex; gap: 0.3rem; align-items: center; justify-content: center; border-radius: 0.4rem }
.tight { background: #1c7143 }
.off-limits { background: #c81e3c; font-weight: 700 }

.counter { display: flex; gap: 2px; font: 700 1.6rem / 1.5 ui-monospace, "DejaVu Sans Mono", monospace }
.counter span {
  flex: 1;
  padding: 0 0.2em;
  border-radius: 3px;
  background: linear-gradient(#9d9a90, #fffdf6 30% 70%, #9d9a90);
  color: #15171c;
  text-align: center;
}
.counter span:last-child { background: linear-gradient(#6f2008, #d94f1e 30% 70%, #6f2008); color: #fff }

.mini-map { width: min(10rem, 25cqw, 30cqh) }
.mini-map path { fill: none; stroke: #fffa; stroke-width: 2; vector-effect: non-scaling-stroke }
.mini-map circle { fill: var(--ride) }

@media (max-width: 760px), (max-height: 480px) {
  .dashboard { gap: 0; font-size: 0.75rem }
  .counter { font-size: 1.05rem }
}
