.stage { display: block; width: 100%; cursor: crosshair; touch-action: none; user-select: none }
