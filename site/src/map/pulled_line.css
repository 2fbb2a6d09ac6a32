.between { fill: var(--ride); fill-opacity: 0.25 }
.string, .true-finish {
  fill: none;
  stroke: var(--line);
  stroke-width: 2.5;
  stroke-linejoin: round;
  vector-effect: non-scaling-stroke;
}

.legend { top: 0.75rem; bottom: auto }

@media (max-width: 760px) {
  .legend { max-width: none; font-size: 0.72rem }
}
