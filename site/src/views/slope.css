.slope {
  position: relative;
  aspect-ratio: 10 / 9;
  overflow: hidden;
  isolation: isolate;
  border-radius: 14px;
  outline: none;
  background: #2b1c22;
  cursor: crosshair;
  user-select: none;

  /* A tap adds a bend, so a double tap mustn't zoom. */
  touch-action: manipulation;
}

.drawing {
  outline: 3px solid var(--gold);
  touch-action: pinch-zoom;
}
