.compare { display: grid; grid-template-columns: minmax(0, 1fr); gap: 1.25rem }
.verdict { max-width: 56rem; margin-top: 0.4rem; color: var(--foreground); font-size: 1rem }

.methods { display: grid; grid-template-columns: repeat(auto-fit, minmax(min(32rem, 100%), 1fr)); gap: 1.25rem }
section { display: grid; grid-row: span 3; grid-template-rows: subgrid; gap: 0.5rem }
section header { display: flex; gap: 1rem; align-items: start; justify-content: space-between }
section header button { flex: none }
section p { margin: 0; color: var(--muted-foreground) }
h2 { font-size: 1.3rem }
h2 small { color: var(--muted-foreground); font-size: 0.95rem; font-style: italic }
