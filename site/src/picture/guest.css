.guest { --skin: #d99a6c; --hair: #4a2420; --coat: #b5533c }
.skin { fill: var(--skin) }
.shaded { fill: color-mix(in srgb, var(--skin) 84%, #401c10) }
.hair { fill: var(--hair) }
.coat { fill: var(--coat) }
.sleeve { fill: none; stroke: #0002; stroke-width: 44; stroke-linecap: round }
.cheek { fill: #e2504a; opacity: 0.25 }
.mouth { fill: none; stroke: #5a2018; stroke-width: 3; stroke-linecap: round }
.white { fill: #fffaf0; stroke: #3a1c14; stroke-width: 1.5 }
.iris { fill: #3b8a82; transition: transform 0.2s }
.pupil { fill: #10161a }
.target { fill: none; stroke: var(--light); stroke-width: 2; stroke-dasharray: 5 6; opacity: 0.9 }
