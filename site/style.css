@import "stet/look";

@palette { color: #36694a; gray: warm }

/* The page is a herbarium's workbench: warm paper, grey-green leaves and red stems. */
:root {
  --font-heading: "Iowan Old Style", "Palatino Linotype", Palatino, Georgia, "Liberation Serif", serif;
  --font-size: 16px;
  --desk: light-dark(#f3eee1, #181b17);
  --paper: light-dark(#fffcf3, #23271f);
  --rule: light-dark(#ddd4bd, #3d4236);
  --tape: light-dark(#f3ead0d9, #8d8668b3);
  --glass: light-dark(#fff, #191c17);
  --brass: light-dark(#b59a58, #94804b);
  --leaf: light-dark(#86ab7f, #6c9a6a);
  --leaf-behind: light-dark(#a9c3a1, #4d7350);
  --leaf-ink: light-dark(#2c4a32, #bcd9b3);
  --vein: light-dark(#f2f3d4, #e0e8c0);
  --pencil: light-dark(#3f5680, #a9bde6);
  --wrong-leaf: light-dark(#e2ad85, #a8684a);
  --wrong: light-dark(#b5441c, #f09a6e);
  --stem: light-dark(#8f4630, #c07a5c);
}

html, body { background: var(--desk) }
h1, h2, h3, p { margin: 0 }
h1, h2, h3 { font-family: var(--font-heading); font-weight: 500; letter-spacing: 0 }

.page {
  max-width: 78rem;
  margin: 0 auto;
  padding: 0 clamp(1rem, 3vw, 2.5rem) 3rem;
}

.masthead {
  display: flex;
  flex-wrap: wrap;
  align-items: center;
  justify-content: space-between;
  gap: 0.25rem 2rem;
  margin-bottom: 1.75rem;
  padding: 1rem 0 0.5rem;
}

.masthead h1 { font-size: 1.6rem }
.masthead [role=tablist] { flex: 0 1 auto }
.masthead em { color: var(--muted-foreground) }

.eyebrow {
  color: var(--stem);
  font-size: 0.78rem;
  font-weight: 600;
  letter-spacing: 0.09em;
  text-transform: uppercase;
}

/* A bench has a heading, the sheet and a panel to work in. */
.bench {
  display: grid;
  grid-template: "sheet heading" auto "sheet panel" 1fr / minmax(0, 1.5fr) minmax(23rem, 1fr);
  align-items: start;
  gap: 1.25rem 2.5rem;
}

.bench > header { grid-area: heading; display: grid; gap: 0.4rem }
.bench > header h2 { font-size: 1.8rem; line-height: 1.2 }
.bench > .sheet { grid-area: sheet; position: sticky; top: 0.5rem; z-index: 1 }
.bench > .panel { grid-area: panel; display: grid; gap: 1.25rem }

.hint { color: var(--muted-foreground); font-size: 0.875rem }

/* The round's buttons stay in reach when the panel is taller than the window. A control that's
   tabbed to is scrolled clear of them, with 0.3rem to spare for its focus ring. */
.bench {
  --actions-button: 2.75rem;
  --actions-padding: 0.6rem;
  --clear-of-actions: calc(var(--actions-button) + 2 * var(--actions-padding) + 0.3rem);
}

.actions {
  position: sticky;
  bottom: 0;
  margin-block: calc(-1 * var(--actions-padding));
  padding-block: var(--actions-padding);
  background: var(--desk);
}

.actions button { min-height: var(--actions-button); padding-inline: 1.5rem }
.panel input { scroll-margin-bottom: var(--clear-of-actions) }

/* On a narrow screen the sheet stays in view while the controls scroll under it, so a control is
   scrolled clear of that too. */
@media (max-width: 54rem) {
  .masthead { margin-bottom: 0.75rem }
  .masthead h1 { font-size: 1.3rem }
  .bench { display: flex; flex-direction: column; align-items: stretch; gap: 1rem }
  .bench > header h2 { font-size: 1.4rem }
  .bench > .sheet { top: 0; width: min(100%, var(--sheet-most-width)); margin-inline: auto }
  .panel input { scroll-margin-top: var(--clear-of-sheet) }

  /* The sheet's pictures and padding make it about 0.8 times as tall as it's wide. So at 62dvh
     wide it's about 49dvh tall, which leaves half of the window for the controls. */
  .bench {
    --sheet-most-width: 62dvh;
    --sheet-most-height: 49dvh;
    --room-under-sheet: 1.25rem;
    --clear-of-sheet: calc(var(--sheet-most-height) + var(--room-under-sheet));
  }
}

/* All five tabs fit across a phone. */
@media (max-width: 28rem) {
  .masthead [role=tablist] { flex: 1 1 100%; justify-content: space-between; gap: 0.25rem }
  .masthead [role=tab] { font-size: clamp(0.8rem, 3.9vw, 1rem) }
}
