.paints { position: absolute; width: 0; height: 0 }
.moon { fill: #cfd3e8; opacity: 0.45 }
.stars { stroke: #cfd3e8; stroke-width: 2.5; stroke-linecap: round; opacity: 0.4 }
.skyline { fill: #191d33 }
.lit-windows { stroke: #e0a45c; stroke-width: 9; opacity: 0.3 }
.window-frame { fill: none; stroke: #121e24; stroke-width: 9 }
.silhouette { fill: #263d45 }
.picture-frame { fill: #182930; stroke: #2a4149; stroke-width: 6 }
.panelling { fill: #17272c }
.ceiling { fill: #2b2622 }
.rafter { fill: #221d1a }
.cornice { fill: #463a30 }
.table-edge { fill: #b07a49 }
.grain { fill: none; stroke: #2b170e; stroke-width: 1.5; opacity: 0.4 }
