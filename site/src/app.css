.cafe { max-width: 100rem; margin: 0 auto; padding: 0 1.25rem 1.25rem; outline: none }
.masthead { display: flex; gap: 0.5rem; align-items: center; padding: 0.7rem 0 }
h1 { margin: 0 auto 0 0; color: var(--light); font-size: 1.5rem; font-style: italic; font-weight: 500 }
