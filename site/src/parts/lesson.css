.lessons { display: grid; gap: 0.6rem; margin: 0; padding: 0; list-style: none }

.lesson {
  display: grid;
  gap: 0.5rem;
  padding: 0.75rem 1rem 1rem;
  border: 1px solid var(--rule);
  border-radius: 6px;
  background: var(--paper);
}

h3 { display: flex; flex-wrap: wrap; align-items: baseline; gap: 0 0.5rem }
dfn { font-size: 1.3rem }
h3 small { color: var(--muted-foreground); font: 0.85rem/1.35 var(--font-sans) }

.tick { align-self: center; display: flex }
.right .tick { color: var(--success) }
.wrong .tick { color: var(--wrong) }

.remark { font-size: 0.95rem }
.remark i { font: italic 1.1rem var(--font-heading) }

.comparison { display: flex; align-items: center; gap: 1.25rem }
.gauges { flex: 1; display: grid; gap: 0.7rem }

figure { flex: none; width: 4.75rem; margin: 0; text-align: center }
figcaption { font: italic 0.85rem var(--font-heading) }

.gauge p {
  display: flex;
  justify-content: space-between;
  gap: 0.75rem;
  margin-bottom: 0.35rem;
  color: var(--muted-foreground);
  font-size: 0.8rem;
  line-height: 1.25;
}

.gauge b { color: var(--foreground); font-weight: 500; white-space: nowrap }
.outside b { color: var(--wrong) }

.track { position: relative; height: 6px; border-radius: 3px; background: var(--rule) }
.band { position: absolute; height: 100%; border-radius: 3px; background: var(--leaf) }

.pin {
  position: absolute;
  top: 50%;
  width: 13px;
  height: 13px;
  translate: -50% -50%;
  border: 2px solid var(--paper);
  border-radius: 50%;
  background: var(--leaf-ink);
}

.outside .pin { background: var(--wrong) }

.pattern {
  margin-top: 0.4rem;
  padding-left: 0.7rem;
  border-left: 3px solid var(--pencil);
  color: var(--pencil);
  font-size: 0.9rem;
  line-height: 1.35;
}

@media (forced-colors: active) {
  .track { outline: 1px solid CanvasText }
  .band { background: Highlight }
}
