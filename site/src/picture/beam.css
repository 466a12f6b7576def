.trail, .trail-glow, .old-trail, .forecast { fill: none; stroke: var(--light); stroke-linecap: round; stroke-linejoin: round }
.trail { stroke-width: 2.5 }
.trail-glow { stroke-width: 10; opacity: 0.16 }
.old-trail { stroke-width: 1.5; opacity: 0.3 }
.hint-fan { fill: var(--light); opacity: 0.35 }
.forecast { stroke: #fff6d8; stroke-width: 3.5; stroke-dasharray: 0 9 }
.splash { fill: #fff6d8 }
.ripple { fill: none; stroke: var(--tint); stroke-width: 2; opacity: 0; animation: spread 0.8s ease-out }
.sparkle { fill: #fff; animation: twinkle 1.6s ease-in-out infinite alternate }

@keyframes spread {
  from { opacity: 1; transform: scale(0) }
}

@keyframes twinkle {
  to { transform: rotate(45deg) scale(0.75) }
}

@media (max-width: 40rem) {
  .trail { stroke-width: 4.5 }
  .old-trail { stroke-width: 3 }
  .forecast { stroke-width: 6; stroke-dasharray: 0 13 }
}

@media (prefers-reduced-motion: reduce) {
  .sparkle, .ripple { animation: none }
}
