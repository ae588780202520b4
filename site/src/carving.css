.pieces { padding: 0; margin: 0; list-style: none; container-type: inline-size }
.pieces li {
  display: grid;
  grid-template-columns: 5.5rem minmax(0, 3fr) minmax(5rem, 1.3fr) 1.25rem;
  align-items: center;
  gap: .35rem 1rem;
  margin: 0;
  padding: .7rem 0;
  border-top: 1px solid var(--border);
}
.pieces li:first-child { border-top: 0 }
.pieces p { margin: 0 }
.verdict { color: var(--ink); font-size: .85rem }
.dates { font-size: .85rem }
.row-end { justify-self: end }

@container (width < 32rem) {
  .pieces li { grid-template-columns: 1fr auto }
  .words, .pieces .track { grid-column: 1 / -1 }
  .row-end { grid-area: 1 / 2 }
}

.map { margin: 0 }
.cells { display: grid; align-items: center; gap: 10px; overflow-x: auto; font-size: .8rem }
.cells .track { height: 1.4rem }
.use { align-self: end; color: var(--muted-foreground); line-height: 1.2 }
.territory { padding-inline-end: .5rem }
figcaption { --gap: .25rem 1rem; margin-top: .75rem; font-size: .8rem }
.key::before {
  content: "";
  display: inline-block;
  width: .7rem;
  height: .7rem;
  margin-inline-end: .35rem;
  border-radius: 2px;
  background: var(--fill);
}
