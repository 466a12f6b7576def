.boundaries { display: flex; flex-direction: column; min-height: 11rem }
.rows { min-height: 0; max-height: 24rem; border: 0; border-radius: 0; font-size: 0.82rem }
.rows :global(:is(th, td)) { height: 2rem; padding: 0 0.45rem }
.rows :global(:is(th, td):last-child) { padding-right: 0.9rem }
.row-link:disabled { opacity: 1 }
strong { color: var(--light) }
