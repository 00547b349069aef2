.hard { padding-left: 0.7rem; border-left: 3px solid var(--pencil); color: var(--pencil); font-size: 0.9rem; line-height: 1.35 }
.hard i { font: italic 1.1rem var(--font-heading) }

.choices {
  display: flex;
  flex-flow: row wrap;
  gap: 0.5rem;
  margin: 0;
  padding: 0;
  border: 0;
}

legend { margin-bottom: 0.4rem; padding: 0 }

label {
  position: relative;
  display: block;
  padding: 0.5rem 1rem;
  border: 1px solid var(--input);
  border-radius: 2rem;
  background: var(--paper);
  font: italic 1.15rem var(--font-heading);
  cursor: pointer;
}

/* The whole pill is the radio button. */
input { position: absolute; inset: 0; width: 100%; height: 100%; margin: 0; opacity: 0; cursor: pointer }
label:hover { border-color: var(--primary) }
label:has(:checked) { border-color: var(--primary); background: var(--primary); color: var(--primary-foreground) }
label:has(:focus-visible) { outline: 2px solid var(--ring); outline-offset: 2px }

/* Forced colours replace every background but the system's own. */
@media (forced-colors: active) {
  label:has(:checked) {
    forced-color-adjust: none;
    border-color: Highlight;
    outline-color: CanvasText;
    background: Highlight;
    color: HighlightText;
  }
}
