.walk {
  display: grid;
  grid-template: "title balance" auto "what-if stage" auto "steps stage" 1fr / 20rem minmax(0, 1fr);
  gap: 1.25rem 2rem;
  align-items: start;
}

.title { grid-area: title; align-self: center }
.title p { margin-top: 0.2rem; color: var(--muted-foreground) }
.balance { grid-area: balance; align-self: end }
.what-if { grid-area: what-if }
aside { grid-area: steps; display: grid; gap: 1rem }

.stage {
  grid-area: stage;
  display: grid;
  grid-template-columns: minmax(0, 1fr);
  gap: 0.9rem;
}
.stage:focus { outline: none }
.stage header { display: flex; gap: 1rem; align-items: start; justify-content: space-between }
.stage h2 { font-size: 1.5rem; overflow-wrap: anywhere }
.step-number { margin: 0; color: var(--tone-text); font-size: 0.8rem; font-weight: 600 }
.stepper { display: flex; flex: none; gap: 0.5rem }

/* The room for three lines keeps the picture below from jumping between steps. */
.narration { min-height: 3lh; margin: 0; font-size: 0.98rem; line-height: 1.5; overflow-wrap: anywhere }
.narration p { margin: 0 }
.narration .row { margin-top: 0.6rem; font-size: 0.875rem }

@media (width < 62rem) {
  .walk { grid-template: "title" "what-if" "balance" "stage" "steps" / minmax(0, 1fr); row-gap: 1rem }
}

@media (width < 48rem) {
  .walk { padding-bottom: 4rem }
  .stepper {
    position: fixed;
    inset: auto 0 0;
    z-index: 5;
    padding: 0.6rem 1rem;
    border-top: 1px solid var(--border);
    background: var(--card);
  }
  .stepper button { flex: 1 }
}
