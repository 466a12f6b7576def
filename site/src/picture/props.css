.china { fill: #e9ddc6 }
.lettering { fill: #7a3b2a; font: 600 22px var(--font-heading); letter-spacing: 4px }
.band { fill: #3b8a82 }
.handle { fill: none; stroke: #b9ad97; stroke-width: 9 }
.steam { fill: none; stroke: #fff; stroke-width: 4; stroke-linecap: round; opacity: 0.12 }
.lampshade { fill: #c0873f; stroke: #7d5423; stroke-linejoin: round }
.ring { fill: #571f2e; stroke: #e3b04b; stroke-width: 8 }
.ring path { fill: none; stroke-width: 4; stroke-linecap: round }
.wood { fill: #96602f; stroke: #c99658; stroke-width: 1.5; stroke-linejoin: round }
.cover { fill: var(--cover); stroke: #0006 }
.gilt { stroke: #e3c27d; stroke-width: 3; opacity: 0.7 }
.book-0 { --cover: #8c3d38 }
.book-1 { --cover: #35616b }
.book-2 { --cover: #a4763a }
.book-3 { --cover: #4f4a7d }
