.stage { display: block; width: 100%; aspect-ratio: var(--picture-ratio); cursor: crosshair; touch-action: none; user-select: none }
.arranging { cursor: grab }
