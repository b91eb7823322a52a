@import "stet/look";

/* The creek's blue, on the warm grays of sailcloth. */
@palette { color: #17526b; gray: warm }

:root {
  --font-heading: "Iowan Old Style", "Palatino Linotype", Palatino, Georgia, "Noto Serif", serif;
  --background: light-dark(#faf6ee, #14181b);
  --teak: light-dark(#8a4b1f, #e3ad72);
}

.brand { font-family: var(--font-heading); font-size: 1.2rem }
.me { display: flex; align-items: center; gap: .5rem; color: inherit; text-decoration: none }
.short-form { max-width: 28rem }

.sign-in { width: 100%; max-width: 24rem; margin-inline: auto }
.signed-out { visibility: hidden }
.sign-in-again { width: 26rem; border: 0; background: none; box-shadow: none }
.sign-in-again[open] { display: grid; gap: 1rem }
.sign-in-again > .row { order: -1 }
.sign-in-again::backdrop { background: var(--background) }
fieldset[name=code] { display: contents }
.notable { border-color: var(--teak) }

.with-aside { display: grid; gap: 1.25rem; align-items: start }
.with-aside > * { min-width: 0 }
@media (min-width: 56rem) { .with-aside { grid-template-columns: 1fr 23rem } }
