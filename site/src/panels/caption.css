.caption { margin: 0; padding: 0.6rem 0.9rem; background: #2b190f; color: #f3e2cc; text-align: center }
.seen strong { color: var(--light) }
