@import "stet/look";

/* The page is paper and ink, so that the color in it comes from the pictures and the pieces. */
@palette { color: #9a5b13; gray: warm; buttons: ink }

:root {
  --radius: 6px;
  --font-heading: "Iowan Old Style", "Palatino Linotype", Palatino, Charter, Georgia, serif;
}

h1 { font-size: 2rem; font-weight: 500 }
.brand { font-family: var(--font-heading); font-size: 1.15rem }
.account { display: flex; align-items: center; gap: .5rem; color: inherit; text-decoration: none }
.short-form { max-width: 28rem }

/* Signing in */
.lobby { display: grid; grid-template-columns: 1fr 1fr; min-height: 100dvh }
.lobby > aside {
  display: grid;
  align-content: center;
  gap: 1.25rem;
  padding: clamp(1.5rem, 6vw, 6rem);
  color: #e9e1d5;
  background: radial-gradient(120% 90% at 0% 100%, #6b3d0c, #1c1815 65%);
}
.lobby .brand { display: flex; align-items: center; gap: .5rem }
.lobby .pitch { font: clamp(1.6rem, 3.6vw, 3rem) / 1.12 var(--font-heading); color: white }
.lobby > main { align-self: center }
@media (width < 48rem) { .lobby { grid-template: auto 1fr / 1fr } }

.sign-in { width: 100%; max-width: 24rem; margin-inline: auto }
.signed-out { visibility: hidden }
.sign-in-again { width: 26rem; border: 0; background: none; box-shadow: none }
.sign-in-again[open] { display: grid; gap: 1rem }
.sign-in-again > .row { order: -1 }
.sign-in-again::backdrop { background: var(--background) }
fieldset[name=code] { display: contents }
