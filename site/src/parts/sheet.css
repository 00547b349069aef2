.sheet {
  display: grid;
  grid-template: auto auto / 1fr 1fr;
  align-items: center;
  padding: 3%;
  border: 1px solid var(--rule);
  border-radius: 3px;
  background: var(--paper);
  box-shadow: 0 1px 2px #0000000f, 0 14px 30px -18px #3a2d1259;
  user-select: none;
}

.whole-sprig { grid-row: span 2 }
.one-leaf { position: relative }

.lenses {
  display: grid;
  grid-template-columns: 32% 32%;
  justify-content: center;
  gap: 8%;
  padding-top: 3%;
  color: var(--muted-foreground);
  font: italic 0.95rem var(--font-heading);
  text-align: center;
}

.legend {
  position: absolute;
  inset: auto 0 -0.6rem;
  color: var(--wrong);
  font: italic 0.95rem var(--font-heading);
  text-align: center;
}
