article {
  display: grid;
  gap: 1.1rem;
  padding: clamp(0.75rem, 2.5vw, 1.5rem);
  border: 1px solid var(--rule);
  border-radius: 3px;
  background: var(--paper);
}

header { display: flex; flex-wrap: wrap; align-items: end; gap: 0.75rem 1.5rem }
header > div { flex: 1 1 19rem }
h2 { display: flex; flex-wrap: wrap; align-items: baseline; gap: 0 0.75rem; font-size: 1.8rem }
h2 small { color: var(--muted-foreground); font: 0.9rem var(--font-sans) }
.finding { margin-top: 0.35rem }

.evidence { display: grid; grid-template-columns: repeat(auto-fill, minmax(5.4rem, 1fr)); gap: 0.75rem }

figure { margin: 0; text-align: center }
figcaption { margin-top: 0.25rem; font: italic 0.9rem/1.15 var(--font-heading) }
.reference figcaption { color: var(--primary-text) }
.wrong-use { --leaf: var(--wrong-leaf); --leaf-behind: var(--wrong-leaf); --leaf-ink: var(--wrong) }
.wrong-use figcaption { color: var(--wrong) }
