.slope {
  position: relative;
  aspect-ratio: 10 / 9;

  /* A short window has room for the whole hill, and for the row of buttons under it. */
  max-width: calc((100svh - 78px) * 10 / 9);
  margin-inline: auto;
  overflow: hidden;
  isolation: isolate;
  border-radius: 14px;
  outline: none;
  background: #2b1c22;
  cursor: crosshair;
  user-select: none;

  /* A tap adds a bend, so a double tap mustn't zoom. */
  touch-action: manipulation;
}

.drawing {
  outline: 3px solid var(--gold);
  touch-action: pinch-zoom;
}
