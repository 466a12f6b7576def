.swatch { color: var(--tint) }
