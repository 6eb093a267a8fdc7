@import "stet/look";

@palette { color: #23695a; gray: warm }

:root {
  --font-heading: "Iowan Old Style", "Palatino Linotype", Palatino, Charter, Georgia, "Liberation Serif", serif;
  --paper: light-dark(#faf7f1, #171614);
  --flow: 600ms cubic-bezier(0.3, 0, 0.2, 1);
}

@media (prefers-reduced-motion: reduce) {
  :root { --flow: 0s }
}

/* Money has one color for each place that it can go, in every picture. */
.for-estate { --tone: light-dark(#a39b8b, #7d766a); --tone-text: var(--muted-foreground) }
.for-debts { --tone: light-dark(#5f80ad, #6f93c4); --tone-text: light-dark(#3a5a86, #9dbbe4) }
.for-gifts { --tone: light-dark(#d9a03c, #cf9a3e); --tone-text: light-dark(#855a08, #e8bf73) }
.for-family { --tone: light-dark(#3f9682, #48a690); --tone-text: light-dark(#1e6354, #86d3c0) }

/* A field that takes the focus is scrolled clear of the bars that stay in view. */
html { scroll-padding-block: 4rem }
html, body { background: var(--paper) }
h1, h2, h3 { margin: 0; font-family: var(--font-heading); font-weight: 500; letter-spacing: 0 }
h1 { font-size: 1.8rem; line-height: 1.15; overflow-wrap: anywhere }

.page { max-width: 80rem; margin-inline: auto; padding: 0 2rem 3rem }
.page main { padding: 0 }

.masthead {
  display: flex;
  gap: 0 2rem;
  align-items: center;
  min-height: 3.5rem;
  margin-bottom: 1.25rem;
  border-bottom: 1px solid var(--border);
}

.wordmark { display: flex; gap: 0.5rem; align-items: center; color: var(--primary-text); font: 1.2rem var(--font-heading) }

.unreadable { margin: 0 0 1.25rem }

.screens { align-self: end; margin-bottom: -1px }
.screens [role=tablist] { margin: 0; border: 0; box-shadow: none }
.screens [role=tab] { height: 3.5rem }

.panel {
  min-width: 0;
  padding: 1.25rem 1.5rem;
  border: 1px solid var(--border);
  border-radius: calc(var(--radius) * 1.5);
  background: var(--card);
}

@media (width < 48rem) {
  .page { padding-inline: 1rem }
  .panel { padding: 1rem }
  .masthead { flex-wrap: wrap; padding-top: 0.6rem }
  .screens { order: 1; width: 100% }
  .screens [role=tab] { height: 2.75rem }
  h1 { font-size: 1.5rem }
}

.figures { --row-background: transparent }
/* The columns widen to fit, so that a figure is never cut short. */
.figures table { table-layout: auto }
.figures :is(td, th) { max-width: none; overflow-wrap: anywhere }
.figures thead th:first-child { width: 46% }
.long-heading thead th:nth-child(2), .long-heading thead th:nth-child(2) * { white-space: normal }
.figures tr:has(.total) { font-weight: 600 }
.figures .figure { font-variant-numeric: tabular-nums }
.figures .note { margin-inline-start: 0.35rem; color: var(--muted-foreground); font-style: italic }

/* The last generation can fill the bottom right corner of a family chart. */
.family-chart .zoomable-buttons { inset-inline: 0 auto }
/* A wide one is drawn smaller, which can leave no corner free. */
.family-chart.wide .zoomable-buttons { position: static; margin-top: 0.4rem }

@media (width < 48rem) {
  .family-chart { margin-inline: -0.6rem }
  .family-chart .zoomable-buttons { position: static; justify-content: end; margin-top: 0.4rem }
}

.method-choice { display: grid; gap: 0.35rem; color: var(--muted-foreground); font-size: 0.8rem }
.method-choice .segmented { display: flex }
.method-choice button { flex: 1 }

.entry-list { display: grid; grid-template-columns: minmax(0, 1fr); gap: 0.4rem; outline: none }
.entry-list p { margin: 0 }
.entry-list > footer { display: flex; gap: 0.5rem; align-items: center; justify-content: space-between }
.subtotal { padding-inline-end: 3.15rem; font-weight: 600; font-variant-numeric: tabular-nums }
:is(.class-card, .will-shares) .sortable { gap: 0.4rem; min-height: 2rem }
.class-card .sortable:not(:has(li))::before { content: "Nothing in this class yet."; padding: 0.35rem 0 0 3rem; color: var(--muted-foreground) }
:is(.class-card, .will-shares) .sortable-row { padding: 0; border: 0 }

@media print {
  html, body { background: none }
  .page { max-width: none; padding: 0; font-size: 10pt }
  .masthead { display: none }
  .figures :is(td, th) { height: auto; padding-block: 0.25rem }
}
