@import "stet/look";

@palette { color: #f2b544; gray: cool }

:root {
  --font-heading: "Iowan Old Style", "Palatino Linotype", Palatino, Georgia, "Liberation Serif", serif;
  --light: #ffd873;
}

/* A material has the same color wherever it appears. */
.material-air { --tint: #8b9aa3 }
.material-ice { --tint: #e4f6ff }
.material-water { --tint: #4fb0f0 }
.material-syrup { --tint: #f2607e }
.material-glass { --tint: #8fe0c8 }
.material-crystal { --tint: #bda2ff }
.material-diamond { --tint: #ffc9f3 }

.panel { overflow: hidden; border: 1px solid #ffffff1a; border-radius: 0.8rem; background: var(--card) }
.panel h3 { display: flex; justify-content: space-between; align-items: baseline; margin: 0; padding: 0.6rem 0.9rem; font-size: 1.05rem }
.panel h3 small { color: var(--muted-foreground); font: 0.82rem var(--font-sans) }

h2 { font: 600 1.25rem var(--font-heading) }
dialog header { display: flex; justify-content: space-between; align-items: center }
dialog header h2 { margin: 0 }
