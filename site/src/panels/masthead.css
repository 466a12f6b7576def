header { display: flex; flex-wrap: wrap; grid-column: 1 / -1; gap: 0.4rem; align-items: center; padding: 0.7rem 0 }
h1 { margin: 0 auto 0 0; color: var(--light); font-size: 1.6rem; font-style: italic; font-weight: 500 }
.total { display: flex; gap: 0.35rem; align-items: center; margin: 0 0.5rem 0 0; color: var(--light); white-space: nowrap }
[aria-pressed="true"] { color: var(--light) }

@media (max-width: 34rem) {
  h1 { flex-basis: 100% }
  .total { margin-right: auto }
}
