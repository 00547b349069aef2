/* The ring takes a press from a square that suits a finger, though it's drawn smaller. */
.ring {
  position: absolute;
  display: grid;
  place-items: center;
  width: 44px;
  height: 44px;
  translate: -50% -50%;
  cursor: grab;
  touch-action: none;
}

.ring::before {
  content: "";
  width: 15px;
  height: 15px;
  border: 2.5px solid var(--pencil);
  border-radius: 50%;
  background: color-mix(in srgb, var(--paper) 70%, transparent);
  transition: scale 120ms;
}

.ring:hover::before, .held::before { scale: 1.3 }
.held { cursor: grabbing }
