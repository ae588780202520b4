.search { flex: 0 1 14rem }

.gallery {
  display: grid;
  grid-template-columns: repeat(auto-fill, minmax(min(16rem, 100%), 1fr));
  gap: 2rem 1.5rem;
  padding: 0;
  list-style: none;
}
.gallery li { position: relative; display: block; margin: 0; min-width: 0 }
.gallery h2 { margin: 0; font: 1.25rem / 1.3 var(--font-heading); overflow-wrap: anywhere }
.gallery p { margin: .15rem 0 0; overflow: hidden; text-overflow: ellipsis; white-space: nowrap }
.gallery li :global(.thumbnail) { margin-bottom: .7rem; transition: filter .15s }
.gallery li:hover :global(.thumbnail) { filter: brightness(1.08) }
.gallery a { color: inherit; text-decoration: none }
.gallery a::after { content: ""; position: absolute; inset: 0 }
.gallery .badge { position: absolute; inset: .6rem .6rem auto auto }
