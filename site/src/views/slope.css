.slope {
  position: relative;
  aspect-ratio: 10 / 9;
  overflow: hidden;
  isolation: isolate;
  border-radius: 14px;
  outline: none;
  background: #2b1c22;
  cursor: crosshair;
  touch-action: none;
  user-select: none;
}
