.statement { display: grid; grid-template-columns: 20rem minmax(0, 1fr); gap: 1.25rem 2rem; align-items: start }
aside { position: sticky; top: 1rem; display: grid; gap: 1rem }

article.panel { display: block; padding: 2.5rem 3rem }
header { padding-bottom: 1rem; border-bottom: 3px double var(--input) }
.provisional { color: var(--primary-text); font-size: 0.8rem; font-weight: 600; letter-spacing: 0.08em; text-transform: uppercase }
h1 { margin-block: 0.25rem 0.4rem; font-size: 2.1rem }

section { margin-top: 1.75rem; break-inside: avoid }
h2 { margin-bottom: 0.3rem; font-size: 1.25rem; break-after: avoid }
h2, p, li { overflow-wrap: anywhere }
p { margin: 0 }
ul, ol { margin: 0.5rem 0 0; padding-inline-start: 1.25rem }
li + li { margin-top: 0.35rem }
.reconciliation { margin-top: 0.6rem; color: var(--muted-foreground); text-align: end }

@media screen and (width < 62rem) {
  .statement { grid-template-columns: minmax(0, 1fr) }
  aside { position: static }
  article.panel { padding: 1.25rem 1rem }
  h1 { font-size: 1.6rem }
}

@media print {
  .statement { display: block }
  aside { display: none }
  article.panel { padding: 0; border: 0 }
}
