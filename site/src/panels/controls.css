.controls { display: flex; flex-wrap: wrap; gap: 0.6rem; align-items: center; padding: 0.7rem 0.9rem }
.instruments { display: flex; flex: 1 1 17rem; gap: 0.6rem; align-items: center; color: var(--muted-foreground) }
.instruments input { flex: 1; min-width: 4rem }
.aim, .clock { min-width: 3.8rem; color: var(--foreground); text-align: end }
.aim, .clock, .steered { font-variant-numeric: tabular-nums; white-space: nowrap }
.steer { width: 5rem; touch-action: none; user-select: none }
.steer[aria-pressed="true"] { border-color: var(--light); color: var(--light) }
.clear { margin-right: auto }
#proceed { min-width: 7.5rem }

@media (max-width: 40rem) {
  .instruments { flex-basis: 100%; min-height: 2.9rem }
  .controls > button, .steer { flex: 1; min-height: 2.9rem }
}
