header { display: grid; grid-template-columns: auto minmax(0, 1fr) 11rem auto; gap: 0.5rem; align-items: center }
.class-name { border-color: transparent; background: none; box-shadow: none; font: 1.15rem var(--font-heading) }
.class-name:hover { border-color: var(--input) }

.rank {
  width: 1.6rem;
  border-radius: 1rem;
  background: color-mix(in oklab, var(--tone) 25%, var(--card));
  color: var(--tone-text);
  font-weight: 600;
  line-height: 1.6rem;
  text-align: center;
}

.order-row { display: flex; flex: 1; gap: 0.6rem; align-items: center; min-width: 0; font-variant-numeric: tabular-nums }
.order-name { flex: 1; overflow-wrap: anywhere }
.order p.last { padding: 0.5rem 0.8rem 0.25rem 2.55rem }
.swatch { flex: none; width: 0.75rem; height: 0.75rem; border-radius: 50%; background: var(--tone) }

/* The subtotal stays under the amounts, which the tick boxes push aside. */
@media (width >= 48rem) {
  .class-card .subtotal { margin-inline-end: 8rem }
}

@media (width < 48rem) {
  header { grid-template-columns: auto minmax(0, 1fr) 5.5rem auto; gap: 0.25rem }
}
