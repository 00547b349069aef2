.term-map {
  display: grid;
  grid-template-columns: auto minmax(0, 1fr);
  gap: 0.5rem;
  margin: 0;
  color: var(--muted-foreground);
  font-size: 0.78rem;
}

.up, .across { display: flex; justify-content: space-between }
.up { writing-mode: vertical-rl; rotate: 180deg }
.across, figcaption { grid-column: 2 }
b { color: var(--foreground); font-weight: 500 }

.land { position: relative; height: 19rem; container-type: inline-size }
.rows .land { height: 21rem }
.land > * { position: absolute }

.territory {
  display: flex;
  flex-direction: column;
  align-items: center;
  justify-content: center;
  border: 1px solid var(--paper);
  background: var(--desk);
}

.territory i { font: italic clamp(0.66rem, 2.6cqw, 0.95rem) var(--font-heading) }
.emblem { width: min(3.2rem, 80%); opacity: 0.45 }
.rows .territory { display: grid; grid-template: 100% / 4rem auto; justify-content: start; gap: 0.4rem; padding-left: 0.4rem }
.rows .territory i { font-size: 0.95rem }
.rows .emblem { width: auto; height: min(85%, 3.5rem); aspect-ratio: 1; margin-inline: auto }

.chosen { background: color-mix(in srgb, var(--leaf) 38%, var(--paper)); color: var(--foreground) }
.chosen .emblem { opacity: 1 }

/* The outline stands off from the patch, so that it goes round the dots at its corners. */
.hers {
  border-radius: 1px;
  outline: 2px dashed var(--pencil);
  outline-offset: 7px;
  background: var(--wash);
  box-shadow: 0 0 0 7px var(--wash);
  --wash: color-mix(in srgb, var(--pencil) 13%, transparent);
}

.dot {
  width: 13px;
  height: 13px;
  translate: -50% 50%;
  border: 2px solid var(--paper);
  border-radius: 50%;
  background: var(--leaf-ink);
}

.dot.wrong-use { background: var(--wrong) }

figcaption { display: flex; flex-wrap: wrap; gap: 0.25rem 1.5rem }
figcaption span { display: flex; align-items: center; gap: 0.4rem }
figcaption span::before { content: ""; width: 1.3rem; height: 0.8rem }
.glossary-key::before { background: color-mix(in srgb, var(--leaf) 38%, var(--paper)) }
.her-key::before { border: 2px dashed var(--pencil); border-radius: 4px }

@media (forced-colors: active) {
  .chosen, .glossary-key::before { background: Highlight }

  /* Her outline's dashes would be lost on the shading, so they get a strip of the page's colour. */
  .hers { forced-color-adjust: none; isolation: isolate; outline-color: CanvasText; background: none; box-shadow: none }
  .hers::before { content: ""; position: absolute; z-index: -1; inset: -10px; border: 4px solid Canvas }
}
