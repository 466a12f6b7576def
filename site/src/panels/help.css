.help { width: 46rem; max-width: calc(100vw - 1.5rem) }
.columns { --gap: 2rem }
p { margin: 0.8rem 0 0 }
b { color: var(--light) }
h3 { margin: 0.8rem 0 0.4rem; font-size: 1rem }
.speeds { margin: 0; padding: 0; list-style: none }
.speeds li { display: grid; grid-template-columns: 4.5rem 1fr 2.6rem; align-items: center; margin: 0; gap: 0.5rem }
.bar { height: 0.45rem; border-radius: 1rem; background: var(--tint) }
