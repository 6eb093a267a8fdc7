.relatives { display: grid; grid-template-columns: minmax(0, 1fr) 19rem; gap: 1rem 1.5rem; align-items: start; outline: none }

/* The form stays in view beside a long tree. */
.person-form {
  position: sticky;
  margin: 0;
  top: 4rem;
  display: grid;
  grid-template-columns: minmax(0, 1fr);
  gap: 0.7rem;
  padding: 1rem;
  border-radius: var(--radius);
  background: var(--muted);
}
.person-form button { justify-content: start; height: auto; min-height: 2rem; text-align: start; white-space: normal; overflow-wrap: anywhere }

@media (width < 48rem) {
  .relatives { grid-template-columns: minmax(0, 1fr) }
}
