.porch { display: grid; min-height: 100dvh; grid-template-columns: 1fr 1fr }
main { align-self: center; width: 100%; max-width: 28rem }

aside {
  display: flex; flex-direction: column; justify-content: space-between;
  color: #f6ecd9; background: linear-gradient(#0d2b3e, #17526b 70%, #c98c55);
}
aside > div { display: grid; gap: 1rem; max-width: 36rem; padding: clamp(1.25rem, 5vw, 4rem) }
p { margin: 0 }
.name { font-weight: 600; letter-spacing: .16em; text-transform: uppercase; color: #f0c27b }
.motto { font: 600 clamp(1.6rem, 3.4vw, 2.8rem) / 1.15 var(--font-heading) }

svg { display: block; width: 100% }
.sun { fill: #f0c27b }
.sail { fill: #f6ecd9 }
.spar { fill: none; stroke: #3b2314; stroke-width: 3; stroke-linecap: round }
.crates { fill: #d9a35f }
.hull { fill: #5b3419 }
.sea { fill: #0d2b3e }
.sea.far { fill: #17526b }

@media (max-width: 48rem) {
  .porch { grid-template: auto 1fr / 1fr }
  main { align-self: start }
  svg { display: none }
  aside { background: linear-gradient(#0d2b3e, #17526b) }
}
