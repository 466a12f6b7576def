.goals { display: flex; flex-wrap: wrap; gap: 0.5rem; margin: 0; padding: 0; list-style: none }
li { display: flex; flex: 1 1 auto; gap: 0.5rem; align-items: center; margin: 0; padding: 0.55rem 0.9rem; color: var(--muted-foreground) }
li.earned { color: var(--foreground) }
li.just-won { border-color: var(--light); background: #ffd87314 }
.star-row, .star { display: inline-flex; align-items: center }
.star { color: var(--muted-foreground) }
.lit { color: var(--light) }
.lit :global(svg) { fill: currentColor }

@media (prefers-reduced-motion: no-preference) {
  .just-won .star { animation: pop 0.7s }
}

@keyframes pop {
  40% { transform: scale(1.9) rotate(20deg) }
}
