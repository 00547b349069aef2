.names { display: grid; margin: 0 }

.names div {
  display: grid;
  grid-template-columns: 7.5rem 1fr;
  align-items: center;
  gap: 0.75rem;
  min-height: 3.1rem;
  border-top: 1px solid var(--rule);
}

dt { color: var(--primary-text); font: italic 1.25rem var(--font-heading) }
dd { margin: 0; color: var(--muted-foreground); font-size: 0.9rem; line-height: 1.3 }
