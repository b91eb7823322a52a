@import "stet/look";

/* The creek's blue, on the warm grays of sailcloth. */
@palette { color: #17526b; gray: warm }

:root {
  --font-size: 15px;
  --font-heading: "Iowan Old Style", "Palatino Linotype", Palatino, Georgia, "Noto Serif", serif;
  --background: light-dark(#faf6ee, #12100e);
  --teak: light-dark(#8a4b1f, #e3ad72);
}

/* A destination or a name may be one long word. */
h1, dialog :is(h2, p), .destination { overflow-wrap: anywhere }
.destination { min-width: 9rem; white-space: normal }

.brand { font-family: var(--font-heading); font-size: 1.2rem }
.me { display: flex; align-items: center; gap: .5rem; color: inherit; text-decoration: none }
.short-form { max-width: 28rem }

.sign-in { width: 100%; max-width: 24rem; margin-inline: auto }
.signed-out { visibility: hidden }
.sign-in-again { width: 26rem; border: 0; background: none; box-shadow: none }
.sign-in-again[open] { display: grid; gap: 1rem }
.sign-in-again > .row { order: -1 }
.sign-in-again::backdrop { background: var(--background) }
fieldset[name=code] { display: contents }
.notable { border-color: var(--teak) }

.with-aside { display: grid; gap: 1.25rem; align-items: start }
.with-aside > * { min-width: 0 }
@media (min-width: 56rem) {
  .with-aside { grid-template-columns: 1fr 23rem }
  .aside-first > :first-child { order: 1 }
}

.amount { font-weight: 600; font-variant-numeric: tabular-nums; white-space: nowrap }
.currency { font-size: max(.6em, .7rem); font-weight: 500 }
.opening-notice { font-size: .9em }
.details { width: fit-content; max-width: 65ch; margin-bottom: 1.25rem; white-space: pre-line; overflow-wrap: anywhere }

.toolbar { flex-wrap: nowrap }
.toolbar input { max-width: 20rem }
.toolbar select { flex: none; width: auto }
.tickets {
  display: grid; gap: 1rem; grid-template-columns: repeat(auto-fill, minmax(min(19rem, 100%), 1fr));
  padding: 0; list-style: none;
}

.long-form { max-width: 44rem }
.pair { display: grid; gap: 1rem; grid-template-columns: repeat(auto-fit, minmax(min(15rem, 100%), 1fr)) }
.picker { display: grid; gap: .4rem; min-width: 0; padding: 0; border: 0 }

/* Only its address tells an impostor from the real person, so one wraps and is never cut off. */
.address, .picker [role=option] { white-space: normal; overflow-wrap: anywhere }
.picker [role=option] { flex-wrap: wrap; row-gap: 0; padding-block: .25rem }
:is(.contacts, .people) li > div { flex-basis: 13rem }
.requests li { flex-wrap: wrap; align-items: center; gap: .5rem }

.big-price { display: grid; gap: .1rem }
.big-price h2 { font: 500 1em var(--font-sans); color: var(--muted-foreground); letter-spacing: normal }
.big-price .amount { font-size: 2rem; color: var(--teak) }

.pass-on { max-width: none }
.commission { display: grid; gap: .75rem; justify-items: start }

.reckoning { display: flex; flex-wrap: wrap; gap: .5rem 2.5rem; padding: .75rem 1rem; border-radius: var(--radius); background: var(--muted) }
.reckoning dt { font-size: .85em; color: var(--muted-foreground) }
.reckoning dd { margin: 0; font-size: 1.1em }

.sent li { flex-wrap: wrap }
.sent small { white-space: normal }
/* A mark has a line to itself. If it moved a button as it changed, the next click would be dropped. */
.sent .mark { flex: 1 0 100%; white-space: nowrap }
.mark .status { font-size: inherit }
@media (width > 48rem) { .sent .mark { padding-inline-start: 2.6rem } }
.pause { display: flex; flex: 1 0 100%; gap: .75rem; align-items: center; justify-content: space-between; margin: 0 }
.pause button { flex: none }
@media (max-width: 48rem) { :is(.sent, .received) .avatar { display: none } }

/* A name may be one long word. */
.with-aside p, .own-bid, .carry { overflow-wrap: anywhere }
.own-bid p { margin: 0 }
.received li { flex-wrap: wrap; align-items: center }
.received small { white-space: normal }
.answers { --gap: .4rem }
@media (max-width: 48rem) { .answers { flex: 1 0 100% } }
.carry { flex: 1 0 100%; max-width: none; min-width: 0 }

.stats { margin-block: 1.5rem }
.stats dd { color: var(--teak) }
.stats .amount { font-size: clamp(1.2rem, 4.5vw, 2rem) }
.news { margin-inline-start: .5rem }
.new-count {
  min-width: 1.25rem; padding: 0 .35rem; border-radius: 1rem; text-align: center;
  font-size: .75rem; line-height: 1.25rem; color: var(--card); background: var(--teak);
}
@media (max-width: 48rem) {
  nav a { position: relative }
  nav .new-count { position: absolute; top: .2rem; inset-inline-start: calc(50% + .6rem) }
}
