h3 { font-size: 1.15rem }
section { display: grid; align-content: start; gap: 0.4rem }

/* This keeps its height when she reaches a plant, so that nothing else moves under the pointer. */
#couplet { display: grid; align-content: start; gap: 0.5rem; min-height: var(--couplet-height); outline: none }

.lead {
  justify-content: start;
  height: auto;
  min-height: 3rem;
  padding: 0.5rem 1rem;
  border: 1px solid var(--input);
  background: var(--paper);
  font: 1.15rem/1.25 var(--font-heading);
  text-align: start;
  white-space: normal;
}

/* The pointer is left over a lead of the next couplet, which mustn't look like a hint. */
@media (hover: hover) {
  .lead:hover { border-color: var(--foreground) }
}

.trail header { display: flex; align-items: center; justify-content: space-between }
.trail button { min-height: 2.75rem }

.way { display: grid; gap: 0.15rem; margin: 0; padding: 0; font: 1.05rem var(--font-heading); list-style: none }
.way li { display: flex; align-items: center; margin: 0 }
.way b { flex: none; width: 1.75rem; color: var(--stem) }
.way .wrong, .way .wrong b { color: var(--wrong) }
.way .wrong { font-weight: 600 }
.cross { display: flex; margin-left: 0.4rem }

/* In a very short window, a button has to fit between the sheet and the round's own buttons. */
@media (max-height: 20rem) {
  .lead, .trail button { min-height: 2.25rem }
}
