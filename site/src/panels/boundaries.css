p { margin: 0; padding: 0 0.9rem 0.9rem }

/* Half of a row shows at the bottom, as a sign that there are more. */
.rows { max-height: calc(2rem * 11.5); border: 0; border-radius: 0; font-size: 0.82rem }
.rows :global(table) { width: 100%; min-width: 0; table-layout: auto }

/* A row has room for two lines, and its materials take the second where they need it. */
.rows :global(:is(th, td)) { height: 2rem; max-width: none; padding: 0 0.3rem; line-height: 1.1; vertical-align: middle }
.rows :global(td:nth-child(2)) { white-space: normal }
.rows :global(:is(th, td):last-child) { padding-right: 0.9rem }

/* These keep the columns still as rows come and go. Longer words would widen them. */
.rows :global(th:nth-child(1)) { width: 2.3rem }
.rows :global(th:nth-child(3)) { width: 3.7rem }
.rows :global(th:nth-child(4)) { width: 2.8rem }
.rows :global(th:nth-child(5)) { width: 3.4rem }

.row-link:disabled { opacity: 1 }
strong { color: var(--light) }
