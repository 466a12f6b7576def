.closeup { display: flex; gap: 0.9rem; align-items: center; justify-content: center; min-height: 10.4rem; padding: 0 0.9rem 0.9rem }
svg { min-width: 0; width: 9.5rem }
.readings { flex: 1 0 9.6rem; font-variant-numeric: tabular-nums }
p { margin: 0 0 0.2rem }
.sides { font-size: 1.05rem; font-weight: 600 }
.verdict { color: var(--light); font-weight: 600 }
.readings .muted { margin-top: 0.5rem; font-size: 0.8rem; line-height: 1.35 }
.side { fill: var(--tint); opacity: 0.36 }
.side.material-air { opacity: 0.08 }
.way-through { fill: #fff; opacity: 0.2 }
.surface { stroke: #fff; stroke-width: 1.5 }
.normal { stroke: #fff; stroke-dasharray: 3 4; opacity: 0.6 }
.ray { fill: none; stroke: var(--light); stroke-width: 3; stroke-linejoin: round }
.arrowhead { fill: var(--light) }
.rim { fill: none; stroke: #b07a49; stroke-width: 3 }
