ol { margin: 0; padding: 0; list-style: none }
li { position: relative; margin: 0 }

/* The thread that joins each dot to the next. */
li:not(:last-child)::after {
  content: "";
  position: absolute;
  top: 1.45rem;
  bottom: -0.7rem;
  left: calc(0.975rem - 1px);
  border-left: 2px solid var(--border);
  z-index: 1;
  pointer-events: none;
}

button {
  display: flex;
  gap: 0.6rem;
  align-items: start;
  width: 100%;
  padding: 0.42rem 0.6rem;
  border-radius: var(--radius);
  color: var(--muted-foreground);
  font-size: 0.85rem;
  line-height: 1.3rem;
  text-align: start;
}
button:hover { background: var(--secondary) }
button[aria-current] { background: color-mix(in oklab, var(--tone) 16%, var(--background)) }
.taken button { color: var(--foreground) }

.dot { z-index: 2; flex: none; background: var(--paper); width: 0.75rem; height: 0.75rem; margin-top: 0.28rem; border: 2px solid var(--tone); border-radius: 50% }
.taken .dot { background: var(--tone) }
.step-title { flex: 1; overflow-wrap: anywhere }
.step-paid { font-variant-numeric: tabular-nums }
.short { color: var(--destructive) }
