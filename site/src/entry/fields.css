.entry-row {
  display: grid;
  flex: 1;
  grid-template-columns: minmax(0, 1fr) 11rem auto;
  gap: 0.2rem 0.5rem;
  align-items: center;
}
.entry-row .input input { min-width: 0; font-variant-numeric: tabular-nums; text-align: end }
.owed { grid-template-columns: minmax(0, 1fr) 11rem 7.5rem auto }
.tick { white-space: nowrap }

@media (width < 48rem) {
  .entry-row { grid-template-columns: minmax(0, 1fr) auto; margin-bottom: 0.5rem }
  .entry-row > input { grid-column: 1 / -1 }
  .tick { order: 1; justify-self: start; min-height: 2rem }
}
