.body { fill: var(--tint); fill-opacity: 0.36; stroke: var(--tint); stroke-width: 1.5; stroke-linejoin: round }
.body.material-syrup { fill-opacity: 0.55 }
.straw { fill: none; stroke: #f7efe2; stroke-width: 12; stroke-linejoin: round }
.stripes { stroke: #e5484d; stroke-dasharray: 13 13 }
