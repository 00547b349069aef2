h2 { font-size: 1.8rem }
.glossary > p { max-width: 46rem; margin-top: 0.3rem }
h3 { margin: 1.75rem 0 0.5rem; font-family: var(--font-sans) }

.entries {
  display: grid;
  grid-template-columns: repeat(auto-fill, minmax(13.5rem, 1fr));
  gap: 0.75rem;
  margin: 0;
  padding: 0;
  list-style: none;
}

li {
  display: grid;
  align-content: start;
  margin: 0;
  padding: 1rem;
  border: 1px solid var(--rule);
  border-radius: 3px;
  background: var(--paper);
}

.range { display: flex; align-items: end; justify-content: center; gap: 2%; margin-bottom: 0.6rem }
.typical { width: 44% }
.extreme { width: 26%; opacity: 0.6 }

dfn { font: italic 1.35rem var(--font-heading) }
li p { margin-bottom: 0.4rem; font-size: 0.9rem; line-height: 1.35 }
small { color: var(--muted-foreground); font-size: 0.8rem }
