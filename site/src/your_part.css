.chain { display: flex; align-items: start; justify-content: center; gap: .75rem; margin: .75rem 0; padding: 0; list-style: none }

.person { display: grid; justify-items: center; gap: .5rem; flex: 0 1 10rem; text-align: center; overflow-wrap: anywhere }
.person :global(.avatar), .emblem { width: 3.5rem; height: 3.5rem; font-size: 1.2rem }
.emblem { display: grid; place-items: center; border-radius: 50%; color: var(--card); background: var(--teak) }
.emblem :global(svg) { width: 1.6rem; height: 1.6rem }
.you strong { color: var(--teak) }

/* The arrow runs between the label and the amount, and points at whoever is paid. */
.payment { position: relative; display: grid; gap: 1rem; flex: 0 1 14rem; justify-items: center }
.payment :global(.amount) { font-size: 1.3rem }
.payment::before { content: ""; position: absolute; top: 1.75rem; inset-inline: 0; border-top: 2px solid var(--teak) }
.payment::after {
  content: ""; position: absolute; top: calc(1.75rem - 4px); left: 0; width: 10px; height: 10px;
  border: solid var(--teak); border-width: 2px 0 0 2px; rotate: -45deg;
}

@media (max-width: 48rem) {
  .chain { flex-direction: column; align-items: stretch }
  .person { display: flex; align-items: center; gap: .9rem; flex: none; text-align: start }
  .payment { flex: none; gap: 0; justify-items: start; padding: .4rem 0 .4rem 4.4rem }
  .payment::before { inset: 0 auto 0 calc(1.75rem - 1px); border: 0; border-left: 2px solid var(--teak) }
  .payment::after { top: 0; left: calc(1.75rem - 5px); rotate: 45deg }
}
