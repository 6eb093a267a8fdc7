section { display: grid; gap: 0.6rem }

.sum { display: flex; gap: 2.75rem; margin: 0 }
.sum div { position: relative }
.sum dt { color: var(--muted-foreground); font-size: 0.8rem }
.sum dd { margin: 0; font: 1.65rem / 1.2 var(--font-heading); font-variant-numeric: lining-nums tabular-nums }

.plus dd::before, .equals dd::before {
  position: absolute;
  right: 100%;
  width: 2.75rem;
  color: var(--muted-foreground);
  text-align: center;
}
.plus dd::before { content: "+" }
.equals dd::before { content: "=" }

.bar { display: flex; height: 0.7rem; overflow: hidden; border-radius: 1rem; background: var(--accent) }
.bar span { background: var(--tone); box-shadow: inset -1px 0 var(--background); transition: width var(--flow) }

@media (width < 48rem) {
  .sum { flex-wrap: wrap; gap: 0.25rem 1.4rem }
  .sum dd { font-size: 1.05rem }
  .plus dd::before, .equals dd::before { width: 1.4rem }
}
