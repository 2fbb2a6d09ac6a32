.scenery { stroke-linecap: round; pointer-events: none }

.shore { stroke: #e9dfc0 }
.shallows { stroke: #9ccfd6 }
.water { stroke: #7fbccb }
.hull { fill: #fffaf0 }
.cabin { fill: #b9714f }

.side-walk { stroke: #e6dfcc }
.side-street { stroke: #c9c4b6 }
.sidewalk { fill: #e6dfcc }
.curb { fill: #fbf8ef }
.closed-lane { fill: #a39a94 }
.asphalt { fill: #474d59 }
.center-line { fill: none; stroke: #ffffff55; stroke-width: 0.2; stroke-dasharray: 3 4 }
.cones { fill: #fff; stroke: #ff6a13; stroke-width: 0.45 }

.shadow { fill: #26332a30 }
.roof-0 { fill: #d98b68 }
.roof-1 { fill: #e6ad85 }
.roof-2 { fill: #9aa5b1 }
.roof-3 { fill: #c4766a }
.roof-shade { fill: #3b1f1a26 }

.tree-0 { fill: #7ba872 }
.tree-1 { fill: #5f9670 }
.tree-2 { fill: #9cb86d }
.tree-light { fill: #ffffe026 }
