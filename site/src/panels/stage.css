.stage { display: block; width: 100%; aspect-ratio: 1200 / 680; cursor: crosshair; touch-action: none; user-select: none }
.arranging { cursor: grab }
