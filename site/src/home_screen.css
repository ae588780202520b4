.queues { --gap: 2rem }
h2 { margin-bottom: .6rem }
ul { display: grid; gap: .6rem; margin: 0; padding: 0; list-style: none }

li {
  position: relative;
  display: flex;
  flex-wrap: wrap;
  align-items: center;
  gap: .5rem 1rem;
  margin: 0;
  padding: .8rem 1rem;
  border: 1px solid var(--border);
  border-radius: var(--radius);
  background: var(--card);
}
li:hover { border-color: var(--muted-foreground) }
li a { color: inherit; font-weight: 600; text-decoration: none }
li a::after { content: ""; position: absolute; inset: 0 }
li p { margin: 0; font-size: .85rem }
li :global(.thumbnail) { width: 5.5rem }
.words { flex: 1 1 12rem; min-width: 0; overflow-wrap: anywhere }
.standing { display: grid; justify-items: end; gap: .35rem }

@media (width < 40rem) {
  .standing { display: flex; flex-basis: 100%; align-items: center; gap: .75rem }
}
