.trap-warning {
  position: absolute;
  top: 0.3rem;
  right: 0.3rem;
  margin: 0;
  padding: 0.15rem 0.7rem;
  border: 1px solid #f2607e;
  border-radius: 0.55rem;
  background: #2b190fe6;
  color: #f3e2cc;
  font-variant-numeric: tabular-nums;
  /* A press here still steers. */
  pointer-events: none;
}

strong { color: var(--light) }
