.hero {
  display: grid;
  grid-template-columns: minmax(0, 20rem) minmax(0, 1fr);
  align-items: center;
  gap: 1.25rem 2rem;
}
.hero h1 { overflow-wrap: anywhere }

/* Here the whole picture is shown, whatever its shape. */
.hero :global(.thumbnail img) { object-fit: contain }

@media (width < 40rem) { .hero { grid-template-columns: minmax(0, 1fr) } }
