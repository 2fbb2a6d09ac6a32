path {
  fill: none;
  stroke-width: 2.5;
  stroke-linecap: round;
  stroke-linejoin: round;
  vector-effect: non-scaling-stroke;
}
.trail { stroke: var(--ride) }
.trail-off-limits { stroke: var(--off-limits); stroke-width: 3.5 }
.faint { stroke-opacity: 0.4 }
