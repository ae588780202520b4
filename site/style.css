@import "stet/look";

/* The page is paper and ink, so that the color in it comes from the pictures and the pieces. */
@palette { color: #9a5b13; gray: warm; buttons: ink }

:root {
  --radius: 6px;
  --font-heading: "Iowan Old Style", "Palatino Linotype", Palatino, Charter, Georgia, serif;
}

h1 { font-size: 2rem; font-weight: 500 }
h1 a { color: inherit; text-decoration: none }
.brand { font-family: var(--font-heading); font-size: 1.15rem }
.account { display: flex; align-items: center; gap: .5rem; color: inherit; text-decoration: none }
dialog :is(h2, p) { overflow-wrap: anywhere }  /* They may have a long name or address. */
dialog.offer-form { width: 42rem }
.short-form { max-width: 28rem }
.problem { display: grid; justify-items: center; gap: 1rem; padding: 5rem 1rem; text-align: center }
.stats, .hero, .request-form { margin-bottom: 1.75rem }

/* Signing in */
.lobby { display: grid; grid-template-columns: 1fr 1fr; min-height: 100dvh }
.lobby > aside {
  display: grid;
  align-content: center;
  gap: 1.25rem;
  padding: clamp(1.5rem, 6vw, 6rem);
  color: #e9e1d5;
  background: radial-gradient(120% 90% at 0% 100%, #6b3d0c, #1c1815 65%);
}
.lobby > aside p { margin: 0 }
.lobby .brand { display: flex; align-items: center; gap: .5rem }
.lobby .pitch { font: clamp(1.6rem, 3.6vw, 3rem) / 1.12 var(--font-heading); color: white }
.lobby > main { align-self: center }
@media (width < 48rem) { .lobby { grid-template: auto 1fr / 1fr } }

.sign-in { width: 100%; max-width: 24rem; margin-inline: auto }
.signed-out { visibility: hidden }
.sign-in-again { width: 26rem; border: 0; background: none; box-shadow: none }
.sign-in-again[open] { display: grid; gap: 1rem }
.sign-in-again > .row { order: -1 }
.sign-in-again::backdrop { background: var(--background) }
fieldset[name=code] { display: contents }

/* A status has a fill for bars and an ink for words. A clash is striped too, for those who can't
   tell red from green. */
.is-available { --fill: light-dark(#4c9f70, #4fae7b); --ink: light-dark(#1f6b41, #7fd3a3) }
.is-clash {
  --fill: repeating-linear-gradient(135deg, #cf4f3e 0 4px, #e68a7c 4px 7px);
  --ink: light-dark(#ad2f1f, #f59d90);
}
.is-offered {
  --fill: repeating-linear-gradient(90deg, #8460b8 0 6px, #bca5de 6px 8px);
  --ink: light-dark(#63409a, #c8b0ec);
}
.is-granted { --fill: light-dark(#3d679b, #6e9bd4); --ink: light-dark(#2c5587, #9dc0ec) }
.is-ended { --fill: light-dark(#d9ae62, #a9813c); --ink: light-dark(#855a10, #e2bd7a) }
.is-passed, .is-declined, .is-withdrawn {
  --fill: light-dark(#b9b2a8, #69625a);
  --ink: var(--muted-foreground);
}
.badge.held { color: light-dark(#2c5587, #9dc0ec); background: light-dark(#e3ecf7, #1f2f44) }
.badge.offered { color: light-dark(#63409a, #c8b0ec); background: light-dark(#eee7f8, #32264a) }

.track {
  position: relative;
  height: .6rem;
  overflow: hidden;
  border-radius: 3px;
  background: var(--muted);
}
.bar {
  position: absolute;
  inset-block: 0;
  min-width: 2px;
  background: var(--fill);
  print-color-adjust: exact;
}
.bar.is-clash { z-index: 1 }

.facts {
  display: grid;
  grid-template-columns: max-content 1fr;
  align-items: baseline;
  gap: .5rem 1.25rem;
  margin: 0;
}
.facts dt { margin: 0; color: var(--muted-foreground); font-weight: 400 }
.facts dd { margin: 0; overflow-wrap: anywhere }
.note { white-space: pre-wrap; overflow-wrap: anywhere }

.with-aside {
  display: grid;
  grid-template-columns: minmax(0, 1fr) 21rem;
  align-items: start;
  gap: 2rem;
}
.with-aside > *, .with-aside .card { min-width: 0 }
.with-aside > aside { --gap: 1.5rem }
@media (width < 60rem) { .with-aside { grid-template-columns: minmax(0, 1fr) } }

/* The buttons at the foot of a card, after a sentence about them. */
.actions {
  display: flex;
  flex-wrap: wrap;
  align-items: center;
  justify-content: end;
  gap: .75rem;
  padding-top: 1rem;
  border-top: 1px solid var(--border);
}
.actions > p { flex: 1 1 16rem; max-width: none; margin: 0; font-size: .85rem }
.two-lines small { display: block; color: var(--muted-foreground) }

.thumbnail {
  position: relative;
  display: grid;
  place-items: center;
  aspect-ratio: 3 / 2;
  overflow: hidden;
  border-radius: 3px;
  color: var(--muted-foreground);
}
.thumbnail img { position: absolute; inset: 0; width: 100%; height: 100%; object-fit: cover }
