.entry-row {
  display: grid;
  flex: 1;
  grid-template-columns: minmax(0, 1fr) 11rem auto;
  gap: 0.2rem 0.5rem;
  align-items: center;
}
.entry-row .input input { min-width: 0; font-variant-numeric: tabular-nums; text-align: end }

@media (width < 48rem) {
  .entry-row { grid-template-columns: minmax(0, 1fr) auto; margin-bottom: 0.5rem }
  .entry-row > input { grid-column: 1 / -1 }
}
