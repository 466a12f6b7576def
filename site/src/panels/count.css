.count { display: grid; margin: 0; padding: 0.55rem 0.9rem; font-variant-numeric: tabular-nums }
strong { color: var(--light) }

/* It keeps its room while it's counting, so that a press that changes the table doesn't move what's under it. */
.count::after { content: "720 of 720 aims reach the eye without steering."; visibility: hidden }
.count::after, span { grid-area: 1 / 1; align-self: center }
