.share-row {
  display: grid;
  flex: 1;
  grid-template-columns: 5.5rem minmax(0, 13rem) minmax(0, 1fr) auto;
  gap: 0.2rem 0.5rem;
  align-items: center;
  min-width: 0;
}
.share-part { font-variant-numeric: tabular-nums; text-align: end }
.share-row select { text-overflow: ellipsis }
.typed { display: grid; grid-template-columns: minmax(0, 1fr) auto; gap: 0.75rem; align-items: center }
.typed label { white-space: nowrap }

.will-shares .rest { display: flex; gap: 1.25rem; padding: 0.35rem 0 0.1rem 2.25rem }
.rest b { min-width: 4.75rem; font-variant-numeric: tabular-nums; text-align: end; overflow-wrap: anywhere }

@media (width < 48rem) {
  .share-row { grid-template-columns: 5rem minmax(0, 1fr) auto; margin-bottom: 0.5rem }
  .typed { order: 1; grid-column: 1 / -1 }
}
