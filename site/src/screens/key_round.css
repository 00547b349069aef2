h3 { font-size: 1.15rem }
section { display: grid; align-content: start; gap: 0.4rem }

/* A couplet has room for two leads and the line under them. It keeps that height when she reaches a
   plant, so that nothing else moves under the pointer. */
#couplet {
  --couplet-height: 10.25rem;
  display: grid;
  align-content: start;
  gap: 0.5rem;
  min-height: var(--couplet-height);
  outline: none;
}

/* On a small phone, that line wraps. */
@media (max-width: 23rem) {
  #couplet { --couplet-height: 11.5rem }
}

.lead {
  justify-content: start;
  height: auto;
  min-height: 3rem;
  padding: 0.5rem 1rem;
  border: 1px solid var(--input);
  background: var(--paper);
  font: 1.15rem/1.25 var(--font-heading);
  text-align: start;
  white-space: normal;
}

/* The pointer is left over a lead of the next couplet, which mustn't look like a hint. */
@media (hover: hover) {
  .lead:hover { border-color: var(--foreground) }
}

.trail header { display: flex; align-items: center; justify-content: space-between }
.trail button { min-height: 2.75rem }

.way { display: grid; gap: 0.15rem; margin: 0; padding: 0; font: 1.05rem var(--font-heading); list-style: none }
.way li { display: flex; align-items: center; margin: 0 }
.way b { flex: none; width: 1.75rem; color: var(--stem) }
.way .wrong, .way .wrong b { color: var(--wrong) }
.way .wrong { font-weight: 600 }
.cross { display: flex; margin-left: 0.4rem }

/* Whatever takes the focus is scrolled clear of the round's buttons, and on a narrow screen of the
   sheet. style.css says how much room those take. */
#couplet, #couplet button, .trail button { scroll-margin-bottom: var(--clear-of-actions) }

@media (max-width: 54rem) {
  #couplet button, .trail button { scroll-margin-top: var(--clear-of-sheet) }

  /* Taking a lead brings "Back" and the leads taken into view too, with whatever room is left, up
     to 16rem. An upright phone has more left, as its width holds the sheet to about 75vw tall. */
  #couplet {
    --above: calc(min(var(--sheet-most-height), 75vw) + var(--room-under-sheet));
    --left-below: calc(100dvh - var(--above) - var(--couplet-height) - 0.25rem);
    scroll-margin-block: var(--above) clamp(var(--clear-of-actions), var(--left-below), 16rem);
  }
}

/* In a very short window, a button has to fit between the sheet and the round's own buttons. */
@media (max-height: 20rem) {
  .lead, .trail button { min-height: 2.25rem }
}
