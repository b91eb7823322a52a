.handover { display: flex; flex-direction: column; min-width: 0; overflow-wrap: anywhere }
.settlement { min-height: 2.75rem; padding: .4rem .75rem; border-radius: var(--radius); background: var(--muted) }
.status { white-space: normal }

.messages { display: flex; flex: auto; flex-direction: column; gap: .5rem; max-height: 22rem; overflow-y: auto }
.message { align-self: start; max-width: 85%; padding: .5rem .75rem; border: 1px solid var(--border); border-radius: .75rem }
.message p { margin: 0; text-wrap: wrap }
.message small { opacity: .8 }
.mine { align-self: end; border-color: transparent; color: var(--primary-foreground); background: var(--primary) }
.mine small { color: inherit }
