.tables { width: 62rem; max-width: calc(100vw - 1.5rem) }
.ovation { margin: 0.4rem 0 0; color: var(--light) }
ul { display: grid; grid-template-columns: repeat(auto-fill, minmax(min(13rem, 45%), 1fr)); gap: 0.8rem; margin: 0.8rem 0 0; padding: 0; list-style: none }
li { margin: 0 }
.table-card { display: block; overflow: hidden; width: 100%; height: 100%; padding: 0; border: 2px solid #ffffff1a; border-radius: 0.6rem }
.table-card:hover, .table-card[aria-current] { border-color: var(--light) }
svg { display: block; width: 100%; height: auto }
.name { display: flex; flex-wrap: wrap; justify-content: space-between; padding: 0.5rem 0.6rem; text-align: start }

@media (max-width: 34rem) {
  .name { flex-direction: column; font-size: 0.85rem }
}
