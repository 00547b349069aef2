.key { display: grid; gap: 0.6rem; max-width: 50rem; margin-inline: auto }
header { display: flex; flex-wrap: wrap; align-items: center; gap: 0.5rem 1rem }
h2 { flex: 1 1 auto; font-size: 1.8rem }
.tally { color: var(--primary-text); font-weight: 600 }
.caution { padding-left: 0.7rem; border-left: 3px solid var(--wrong) }

.couplets {
  margin: 0.6rem 0 0;
  padding: 0.5rem clamp(0.75rem, 2.5vw, 1.5rem);
  border: 1px solid var(--rule);
  border-radius: 3px;
  background: var(--paper);
  font: 1.1rem/1.5 var(--font-heading);
  list-style: none;
}

li { display: grid; grid-template-columns: 1.9rem minmax(0, 1fr); margin: 0; padding-block: 0.5rem }
li + li { border-top: 1px solid var(--rule) }
.couplet-number { grid-row: span 2; padding-block: 0.2rem; color: var(--stem) }

/* A row of dots runs from the words to where they lead. */
.lead { display: flex; flex-wrap: wrap; align-items: baseline; justify-content: end; gap: 0 0.5rem; padding-block: 0.2rem }
.wording { order: -1 }
.lead::before { content: ""; flex: 1 1 0.5rem; border-bottom: 2px dotted var(--rule) }
.wording button { font: inherit; font-style: italic }

.goes-to { text-align: end }
b.goes-to { color: var(--stem) }
.goes-to i { color: var(--muted-foreground); font-size: 0.95rem }
.tick { margin-right: 0.3rem }
.tick, .ticked .plant { color: var(--primary-text) }

.looked-up { display: grid; gap: 1rem }

@media (max-width: 40rem) {
  .couplets { font-size: 1rem }
  .goes-to i { display: block; font-size: 0.85rem; line-height: 1.1 }
}
