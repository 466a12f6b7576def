.share { width: 34rem; max-width: calc(100vw - 1.5rem) }
input { width: 100%; margin-top: 0.8rem }
p { margin: 0.6rem 0 0 }
