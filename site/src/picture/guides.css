.far-edge { stroke: #fff; stroke-width: 2; stroke-dasharray: 4 8; opacity: 0.35 }
.tick path { stroke: #f3e2cc; stroke-width: 2 }
.tick text { fill: #f3e2cc; font-size: 20px; text-anchor: middle }
.picked { fill: none; stroke: var(--light); stroke-width: 2px; stroke-dasharray: 6 4; vector-effect: non-scaling-stroke }
.refused { fill: #f2607e33; stroke: #f2607e }
