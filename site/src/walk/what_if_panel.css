section {
  display: grid;
  gap: 0.3rem;
  padding: 0.75rem 0.9rem;
  border: 1px solid var(--border);
  border-radius: calc(var(--radius) * 1.5);
  background: var(--card);
  outline: none;
}
.supposing { border-color: var(--warning-mark); background: var(--warning-soft) }

label { font-weight: 600 }
.slider { display: flex; gap: 0.5rem; align-items: center }
.slider input { flex: 1; min-width: 0 }
output { min-width: 5rem; white-space: nowrap; font-variant-numeric: tabular-nums; text-align: end }
p { min-height: 2lh; margin: 0; color: var(--muted-foreground); font-size: 0.8rem; overflow-wrap: anywhere }
p button { font-size: inherit }
