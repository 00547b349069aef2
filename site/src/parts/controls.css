.controls {
  display: grid;
  grid-template-columns: 1fr 1fr;
  gap: 1rem 1.75rem;
}

.control { display: grid; gap: 0.15rem; min-width: 0 }
.control input { width: 100%; margin: 0 }
.idle input { opacity: 0.45 }

.ends {
  display: flex;
  justify-content: space-between;
  color: var(--muted-foreground);
  font-size: 0.78rem;
}
