.entry { display: grid; grid-template-columns: minmax(0, 1fr); gap: 1.75rem }
.entry > footer { text-align: end }

.toolbar {
  position: sticky;
  top: 0;
  z-index: 4;
  display: flex;
  gap: 0.25rem;
  align-items: center;
  margin-block: -0.5rem -1rem;
  padding-block: 0.5rem;
  background: var(--paper);
}
.toolbar h1 { flex: 1 }

.part { display: grid; grid-template-columns: 20rem minmax(0, 1fr); gap: 0.75rem 2rem; align-items: start }
.part h2 { font-size: 1.3rem }
.part hgroup p { margin-top: 0.25rem; color: var(--muted-foreground) }
.part-body { display: grid; grid-template-columns: minmax(0, 1fr); gap: 0.75rem }

.particulars { display: grid; grid-template-columns: minmax(0, 1fr) 13.5rem; gap: 0.75rem 0.5rem }

@media (width < 62rem) {
  .part { grid-template-columns: minmax(0, 1fr) }
}

@media (width < 48rem) {
  .particulars { grid-template-columns: minmax(0, 1fr) }
  .tool-name { position: absolute; width: 1px; overflow: hidden; clip-path: inset(50%) }
}
