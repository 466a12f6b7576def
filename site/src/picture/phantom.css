.illusion { animation: appear 0.9s }
.sight { stroke: #fff; stroke-width: 2; stroke-dasharray: 10 8; opacity: 0.75 }
.phantom circle { fill: #fff }
.aura { stroke: #fff; opacity: 0.3 }
.leader { stroke: #fffaf0; stroke-width: 1.5 }
.label rect { fill: #fffaf0 }
.label text { fill: #1b1410; font-size: 18px; font-weight: 600; text-anchor: middle }

@keyframes appear {
  from { opacity: 0 }
}
