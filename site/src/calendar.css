.line {
  display: grid;
  grid-template-columns: minmax(0, 2fr) minmax(0, 3fr);
  align-items: center;
  gap: .4rem 1rem;
  padding: .6rem 0;
}
.line + .line { border-top: 1px solid var(--border) }
.line:first-child { padding: 0 }
.words { overflow-wrap: anywhere }
small { display: block; color: var(--muted-foreground) }
.hold { color: var(--ink) }
.track { height: .9rem }
.shared { --fill: light-dark(#a9c1e0, #3f5a7d) }

.months { position: relative; height: 1.4rem; color: var(--muted-foreground); font-size: .75rem }
.months span {
  position: absolute;
  inset-block: 0;
  padding-left: .3rem;
  border-left: 1px solid var(--border);
  white-space: nowrap;
}

@media (width < 40rem) { .line { grid-template-columns: minmax(0, 1fr) } }
