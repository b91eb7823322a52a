.ticket { position: relative; display: flex; flex-direction: column; gap: .9rem; min-width: 0 }
.ticket:hover, .ticket:focus-within { border-color: var(--primary) }
p { margin: 0 }
.closed h2 { color: var(--muted-foreground) }

.voyage { display: grid; grid-template-columns: 1fr auto; gap: .2rem .75rem; align-items: start }
.voyage p { grid-column: 1 / -1 }
h2 { font: 600 1.4rem / 1.2 var(--font-heading); overflow-wrap: anywhere }

/* The link covers the whole card. */
h2 a { color: inherit; text-decoration: none }
h2 a::after { content: ""; position: absolute; inset: 0 }

.fare { display: flex; flex-wrap: wrap; gap: 0 .75rem; align-items: baseline; justify-content: space-between }
.fare :global(.amount) { font-size: 1.5rem; color: var(--teak) }

footer {
  display: flex; flex-wrap: nowrap; gap: .5rem; align-items: center; justify-content: start;
  margin-top: auto; padding-top: .8rem; border-top: 1px dashed var(--input);
}
footer .badge, .opened { flex: none }
.reach { display: grid; flex: none; justify-items: center }
.source { overflow: hidden; text-overflow: ellipsis; white-space: nowrap }
