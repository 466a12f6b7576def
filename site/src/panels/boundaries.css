p { margin: 0; padding: 0 0.9rem 0.9rem }

/* Half of a row shows at the bottom, as a sign that there are more. */
.rows { max-height: calc(32px * 11.5); border: 0; border-radius: 0; font-size: 0.82rem }
.rows :global(:is(th, td)) { height: 32px; padding: 0 0.45rem; vertical-align: middle }
.rows :global(:is(th, td):last-child) { padding-right: 0.9rem }
.row-link:disabled { opacity: 1 }
strong { color: var(--light) }
