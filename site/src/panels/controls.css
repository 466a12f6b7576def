.controls { display: flex; flex-wrap: wrap; gap: 0.6rem; align-items: center; padding: 0.7rem 0.9rem }
.instruments { display: flex; flex: 1 1 17rem; gap: 0.6rem; align-items: center; color: var(--muted-foreground) }
.instruments input { flex: 1; min-width: 4rem }
.aim, .clock { min-width: 3.8rem; color: var(--foreground); text-align: end }
.aim, .clock, .steered { font-variant-numeric: tabular-nums; white-space: nowrap }
.steer { width: 5rem; touch-action: none; user-select: none }
.steer[aria-pressed="true"] { border-color: var(--light); color: var(--light) }
.clear { margin-right: auto }
#proceed { min-width: 7.5rem }

/* The buttons beside the slider keep their room, whatever they say and even when hidden, so it stays still. */
.replay { min-width: 6rem }
.ride-on.unavailable { visibility: hidden }

/* app.css gives the bar this name where it's tight: on a phone, and beside the picture. A query needs a condition, so this one is always true. */
@container tight-controls (width > 0) {
  .instruments { flex-basis: 100%; min-width: 0; min-height: 2.9rem }
  .controls > :global(button), .steer { flex: 1; min-height: 2.9rem }

  /* Here the slider has a row to itself, so Ride from here needn't keep its room. It squeezes into the row below. */
  .ride-on, .ride-on ~ :global(:is(button, #proceed)) { min-width: 0; padding: 0 0.3rem; line-height: 1.15; white-space: normal }
  .ride-on.unavailable { display: none }
}
