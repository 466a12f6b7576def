.guest-bun { --skin: #d99a6c; --hair: #4a2420; --coat: #b5533c; --iris: #3b8a82 }
.guest-beret { --skin: #ecbf9c; --hair: #b9b4ac; --coat: #4a6fa5; --iris: #4a78b8 }
.guest-curls { --skin: #96603e; --hair: #35201a; --coat: #d19a32; --iris: #6b4020 }
.guest-cat { --skin: #d9853b; --hair: #a85a22; --iris: #86b340 }
.skin { fill: var(--skin) }
.shaded { fill: color-mix(in srgb, var(--skin) 84%, #401c10) }
.hair { fill: var(--hair) }
.ringlets { fill: none; stroke: var(--hair); stroke-width: 40; stroke-dasharray: 0 27; stroke-linecap: round }
.hat { fill: #8c2f39 }
.coat { fill: var(--coat) }
.sleeve { fill: none; stroke: #0002; stroke-width: 44; stroke-linecap: round }
.cheek { fill: #e2504a; opacity: 0.25 }
.mouth { fill: none; stroke: #5a2018; stroke-width: 3; stroke-linecap: round }
.gasp { fill: #5a2018 }
.tail { fill: none; stroke: var(--hair); stroke-width: 18; stroke-linecap: round }
.tabby { stroke: var(--hair); stroke-width: 7; stroke-linecap: round }
.bib { fill: #f6e7d0 }
.pink { fill: #d9707c }
.whiskers { fill: none; stroke: #5a3018; stroke-width: 1.5; stroke-linecap: round }
.white { fill: #fffaf0; stroke: #3a1c14; stroke-width: 1.5 }
.iris { fill: var(--iris); transition: transform 0.2s }
.pupil { fill: #10161a }
.target { fill: none; stroke: var(--light); stroke-width: 2; stroke-dasharray: 5 6 }
.remark path { fill: var(--light) }
.remark text { fill: #1b1410; font: italic 600 21px var(--font-heading); text-anchor: middle }
