.between { display: grid; grid-template-columns: repeat(3, 1fr); gap: 0.75rem }

figure { display: grid; justify-items: center; align-content: start; gap: 0.3rem; margin: 0; text-align: center }
figure > div { width: min(100%, 6rem) }
figcaption { font: italic 0.95rem/1.2 var(--font-heading) }
figure:first-child figcaption { color: var(--wrong) }
figure:last-child figcaption { color: var(--primary-text) }
