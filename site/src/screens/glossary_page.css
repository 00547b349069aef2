h2 { font-size: 1.8rem }
.glossary > p { max-width: 46rem; margin-top: 0.3rem }
h3 { margin: 1.75rem 0 0.5rem; font-family: var(--font-sans) }

.entries {
  display: grid;
  grid-template-columns: repeat(auto-fill, minmax(13.5rem, 1fr));
  gap: 0.75rem;
  margin: 0;
  padding: 0;
  list-style: none;
}

li {
  margin: 0;
  padding: 1rem;
  border: 1px solid var(--rule);
  border-radius: 3px;
  background: var(--paper);
}
