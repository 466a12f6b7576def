.count { margin: 0; padding: 0.55rem 0.9rem; font-variant-numeric: tabular-nums }
strong { color: var(--light) }
