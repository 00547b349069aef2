.entry { display: grid }

.range { display: flex; align-items: end; justify-content: center; gap: 2%; margin-bottom: 0.6rem }
.typical { width: 44% }
.extreme { width: 26%; opacity: 0.6 }

dfn { font: italic 1.35rem var(--font-heading) }
p { margin-bottom: 0.4rem; font-size: 0.9rem; line-height: 1.35 }
small { color: var(--muted-foreground); font-size: 0.8rem }
