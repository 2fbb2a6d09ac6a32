path { fill: none; stroke-linecap: round }

.sight { stroke: #fff; stroke-width: 1.5; stroke-dasharray: 1 6; vector-effect: non-scaling-stroke }
.preview { stroke: #fff8; stroke-width: 1; vector-effect: non-scaling-stroke }
.target { fill: #ffffff30; stroke: #fff; stroke-width: 1.5 }

.halo { stroke: #fff; stroke-width: 5 }
.tires { stroke: #15171c; stroke-width: 2.8 }
.frame { stroke: #15171c; stroke-width: 2 }
.arms { stroke: #e0a67c; stroke-width: 2.8 }
.vest { fill: #ff6a13; stroke: #15171c; stroke-width: 0.8 }
.stripe { stroke: #f4ffb0; stroke-width: 2 }
.helmet { fill: #fff; stroke: #15171c; stroke-width: 0.8 }
.hub { fill: var(--ride) }
