.meanings {
  display: grid;
  grid-template-columns: minmax(22rem, 1fr) minmax(0, 1.35fr);
  align-items: start;
  gap: 1.5rem 2.5rem;
}

h2 { font-size: 1.8rem }
.tally { margin-top: 0.3rem; color: var(--muted-foreground) }
h3 { margin: 1rem 0 0.35rem; font-family: var(--font-sans) }

.words { display: grid; grid-template-columns: repeat(auto-fill, minmax(9.5rem, 1fr)); gap: 0.35rem }

.words button {
  display: grid;
  align-content: start;
  justify-content: stretch;
  gap: 0;
  padding: 0.3rem 0.6rem 0.35rem;
  border: 1px solid var(--rule);
  border-radius: 6px;
  text-align: start;
  white-space: normal;
}

.words button:hover { border-color: var(--input) }
.words button[aria-pressed=true] { border-color: var(--foreground); box-shadow: 0 0 0 1px var(--foreground) }
.words i { font: italic 1.1rem/1.25 var(--font-heading) }
.words small { color: var(--muted-foreground); font-size: 0.75rem; line-height: 1.25 }
.words .agrees { background: color-mix(in srgb, var(--leaf) 22%, var(--paper)) }
.words .agrees small { color: var(--primary-text) }
.words .troubled { background: color-mix(in srgb, var(--wrong) 9%, var(--paper)) }
.words .troubled small { color: var(--wrong) }

.afresh { margin-top: 1.25rem }

@media (max-width: 54rem) {
  .meanings { grid-template-columns: minmax(0, 1fr) }
}

/* Stet's look stops forcing the colours of a pressed button, so ours have to give way here. */
@media (forced-colors: active) {
  .words button[aria-pressed=true] { border-color: Highlight; background: Highlight; color: HighlightText; box-shadow: none }
  .words button[aria-pressed=true] small { color: inherit }
}
