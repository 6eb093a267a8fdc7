.cascade {
  --gap: min(1.5rem, 9rem / var(--basins));
  --drop: calc(7.5rem / var(--basins));
  --depth: 6.5rem;
  --narrowest: 3.5rem;
  display: grid;
  grid-auto-columns: minmax(min-content, 1fr);
  grid-auto-flow: column;
  gap: 0 var(--gap);
  align-items: start;
  /* It reaches into the panel's padding, where the first and last captions may hang over. */
  margin-inline: -1rem;
  padding: 0.5rem max(1rem, 50% + 1rem - var(--basins) * (11rem + var(--gap)) / 2);
  overflow-x: auto;
}

.basin {
  position: relative;
  display: grid;
  grid-template-columns: 1fr;
  gap: 0;
  min-width: var(--narrowest);
  margin-top: calc(var(--place) * var(--drop));
  padding: 0;
  background: none;
  font-size: 0.8rem;
  line-height: 1.3;
  text-align: center;
  white-space: normal;
}

.vessel {
  position: relative;
  display: flex;
  height: var(--depth);
  margin-bottom: 0.45rem;
  overflow: hidden;
  border: 2px solid var(--tone);
  border-top: 0;
  border-radius: 0 0 1.1rem 1.1rem;
  background: color-mix(in oklab, var(--tone) 9%, transparent);
}
.basin:hover .vessel { background-color: color-mix(in oklab, var(--tone) 18%, transparent) }
.short .vessel {
  background-image: repeating-linear-gradient(135deg, transparent 0 6px, color-mix(in oklab, var(--destructive) 28%, transparent) 6px 8px);
}

.water {
  position: absolute;
  inset: auto 0 0;
  background: linear-gradient(color-mix(in oklab, var(--tone) 72%, var(--card)), var(--tone));
  transition: height var(--flow);
}

.compartment { position: relative; flex-basis: 0 }
.compartment + .compartment { border-left: 1.5px dashed color-mix(in oklab, var(--tone-text) 55%, transparent) }

/* The stream that spills over the lip of the basin before. */
.basin::before {
  content: "";
  position: absolute;
  top: calc(-1 * var(--drop));
  left: calc(-1 * var(--gap));
  width: calc(var(--gap) + 0.9rem);
  height: var(--drop);
  border: solid var(--tone);
  border-width: 5px 6px 0 0;
  border-top-right-radius: 100%;
  opacity: 0.7;
  clip-path: inset(0 100% 0 0);
  transition: clip-path var(--flow);
}
.reached::before { clip-path: inset(0) }

.basin-name { font-weight: 500; overflow-wrap: normal }
.breaks { overflow-wrap: anywhere }
.current .basin-name { color: var(--tone-text); font-weight: 700 }
.caption { font-size: 0.75rem; font-variant-numeric: tabular-nums; overflow-wrap: anywhere }
.caption:not(.danger) { color: var(--muted-foreground) }

/* The lower row's top edge is the estate's rim. A basin in the upper row has its words above it, and
   hangs down into the lower one. Each one's words reach halfway over its neighbors. */
.crowded { --gap: 0.5rem }
.crowded .basin { --overhang: calc(var(--narrowest) / 2 + var(--gap) - 0.2rem); grid-area: 2 / calc(var(--place) + 1); font-size: 0.75rem }
.crowded .basin:is(:first-child, :last-child) { --overhang: 0.9rem }
.crowded :is(.basin-name, .caption) { margin-inline: calc(-1 * var(--overhang)) }
.crowded .vessel { margin-bottom: calc(var(--drop) + 0.2rem) }
.crowded .basin:nth-child(even) { grid-row: 1; align-self: end; margin-block: 0 calc(-1 * (var(--place) * var(--drop) + var(--depth))) }
.crowded .basin:nth-child(even) .vessel { order: 1; margin-block: calc(var(--drop) + 0.2rem) 0 }
.crowded .basin:nth-child(even)::before { top: auto; bottom: var(--depth) }

@media (width < 48rem) {
  .cascade { --gap: 0.45rem; --depth: 4rem; --drop: calc(4rem / var(--basins)); --narrowest: 2.7rem }
  .basin, .crowded .basin { font-size: 0.66rem }
  .caption { display: none }
}
