.heading { display: flex; gap: 0.4rem; align-items: center }
.alert { margin: 0 0 0.3rem }
hgroup { flex: 1; min-width: 0 }
h2 small { margin-right: 0.3rem; color: var(--muted-foreground); font-size: inherit; font-weight: 400 }
