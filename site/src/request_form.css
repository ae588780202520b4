.request-form {
  display: grid;
  grid-template-columns: minmax(0, 1fr) minmax(0, 1fr);
  align-items: start;
  gap: 1.5rem;
  max-width: none;
}
.request-form > :global(.form-error) { grid-column: -2 }
.result { position: sticky; top: 5rem }
.stale { opacity: .55; transition: opacity .2s .2s }
.pair { display: grid; grid-template-columns: repeat(2, minmax(0, 1fr)); gap: .75rem }

.pair > small { grid-column: 1 / -1 }

.kinds label {
  align-items: start;
  padding: .65rem .75rem;
  border: 1px solid var(--border);
  border-radius: var(--radius);
  cursor: pointer;
}
.kinds label:has(:checked) { border-color: var(--foreground) }
.kinds small { display: block; color: var(--muted-foreground); font-weight: 400 }

@media (width < 60rem) {
  .request-form { grid-template-columns: minmax(0, 1fr) }
  .result { position: static }
}
