.body { fill: var(--tint); fill-opacity: 0.36; stroke: var(--tint); stroke-width: 1.5; stroke-linejoin: round }
.body.material-syrup { fill-opacity: 0.55 }
.body.material-air { fill: #234453; fill-opacity: 0.9; stroke: #d6efff }
.laid .body.material-air { fill-opacity: 0.15 }
.body.material-ice { fill-opacity: 0.27 }
.shine { fill: none; stroke: #fff; stroke-width: 4; stroke-linecap: round; opacity: 0.4 }
.thread { stroke: #cfd3e8; opacity: 0.35 }
.straw { fill: none; stroke: #f7efe2; stroke-width: 12; stroke-linejoin: round }
.stripes { stroke: #e5484d; stroke-dasharray: 13 13 }
.faded { opacity: 0.2 }
