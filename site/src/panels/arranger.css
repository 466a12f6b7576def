.arranger { overflow: clip }
.choices { display: flex; flex-wrap: wrap; gap: 0.4rem; margin: 0.7rem 0.9rem; outline: none }
.choices p { margin: 0 }
.choices > button:not(.small) { flex: 1 }
[aria-pressed="true"] { border-color: var(--light); color: var(--light) }
.fields { display: grid; grid-template-columns: 1fr 1fr; gap: 0.5rem 0.6rem; align-items: end; padding: 0.7rem 0.9rem; border-top: 1px solid #ffffff1a }
.fields :global(:is(label, input, select)) { min-width: 0; width: 100%; margin: 0 }
