@import "stet/look";

@palette { color: #36694a; gray: warm }

/* The page is a herbarium's workbench: warm paper, grey-green leaves and red stems. */
:root {
  --font-heading: "Iowan Old Style", "Palatino Linotype", Palatino, Georgia, "Liberation Serif", serif;
  --font-size: 16px;
  --desk: light-dark(#f3eee1, #181b17);
  --paper: light-dark(#fffcf3, #23271f);
  --rule: light-dark(#ddd4bd, #3d4236);
  --tape: light-dark(#f3ead0d9, #8d8668b3);
  --glass: light-dark(#fff, #191c17);
  --brass: light-dark(#b59a58, #94804b);
  --leaf: light-dark(#86ab7f, #6c9a6a);
  --leaf-behind: light-dark(#a9c3a1, #4d7350);
  --leaf-ink: light-dark(#2c4a32, #bcd9b3);
  --vein: light-dark(#f2f3d4, #e0e8c0);
  --pencil: light-dark(#3f5680, #a9bde6);
  --wrong-leaf: light-dark(#e2ad85, #a8684a);
  --wrong: light-dark(#b5441c, #f09a6e);
  --stem: light-dark(#8f4630, #c07a5c);
}

html, body { background: var(--desk) }
h1, h2, h3, p { margin: 0 }
h1, h2, h3 { font-family: var(--font-heading); font-weight: 500; letter-spacing: 0 }

.page {
  max-width: 78rem;
  margin: 0 auto;
  padding: 0 clamp(1rem, 3vw, 2.5rem) 3rem;
}

.masthead {
  display: flex;
  flex-wrap: wrap;
  align-items: center;
  justify-content: space-between;
  gap: 0.25rem 2rem;
  margin-bottom: 1.75rem;
  padding: 1rem 0 0.5rem;
}

.masthead h1 { font-size: 1.6rem }
.masthead [role=tablist] { flex: 0 1 auto }
.masthead em { color: var(--muted-foreground) }

.eyebrow {
  color: var(--stem);
  font-size: 0.78rem;
  font-weight: 600;
  letter-spacing: 0.09em;
  text-transform: uppercase;
}

/* A bench has a heading, the sheet and a panel to work in. */
.bench {
  display: grid;
  grid-template: "sheet heading" auto "sheet panel" 1fr / minmax(0, 1.5fr) minmax(23rem, 1fr);
  align-items: start;
  gap: 1.25rem 2.5rem;
}

.bench > header { grid-area: heading; display: grid; gap: 0.4rem }
.bench > header h2 { font-size: 1.8rem; line-height: 1.2 }
.bench > .sheet { grid-area: sheet; position: sticky; top: 0.5rem; z-index: 1 }
.bench > .panel { grid-area: panel; display: grid; gap: 1.25rem }

#question { outline: none; scroll-margin-top: 10rem }
.hint { color: var(--muted-foreground); font-size: 0.875rem }
.verdict { padding-top: 1rem; border-top: 1px solid var(--rule); font-weight: 600 }
.lessons { display: grid; gap: 0.6rem; margin: 0; padding: 0; list-style: none }
.remark { font-size: 0.95rem }
.remark i { font: italic 1.1rem var(--font-heading) }

/* The buttons stay in reach when the panel is taller than the window. */
.actions { position: sticky; bottom: 0; margin-block: -0.6rem; padding-block: 0.6rem; background: var(--desk) }
.actions button { min-height: 2.75rem; padding-inline: 1.5rem }

/* A couplet has room for two leads and the line under them, which wraps on a small phone. */
#couplet { --couplet-height: 10.25rem }
@media (max-width: 23rem) {
  #couplet { --couplet-height: 11.5rem }
}

/* A control that's tabbed to is scrolled clear of the buttons, and on a narrow screen of the sheet. */
.panel input, #couplet, #couplet button, .trail button { scroll-margin-bottom: 4.25rem }

/* On a narrow screen the sheet stays in view while the controls scroll under it. */
@media (max-width: 54rem) {
  .masthead { margin-bottom: 0.75rem }
  .masthead h1 { font-size: 1.3rem }
  .bench { display: flex; flex-direction: column; align-items: stretch; gap: 1rem }
  .bench > header h2 { font-size: 1.4rem }
  .bench > .sheet { top: 0; width: min(100%, 62dvh); margin-inline: auto }
  .panel input, #couplet button, .trail button { scroll-margin-top: calc(49dvh + 1.25rem) }

  /* Taking a lead brings "Back" and the leads taken into view too, as far as there's room. */
  #couplet {
    --under-sheet: calc(min(49dvh, 75vw) + 1.25rem);
    scroll-margin-block: var(--under-sheet) clamp(4.25rem, 100dvh - var(--under-sheet) - var(--couplet-height) - 0.25rem, 16rem);
  }
}

/* All five tabs fit across a phone. */
@media (max-width: 28rem) {
  .masthead [role=tablist] { flex: 1 1 100%; justify-content: space-between; gap: 0.25rem }
  .masthead [role=tab] { font-size: clamp(0.8rem, 3.9vw, 1rem) }
}
