/* A transform or an opacity here would lift the margin below over other bends' numbers. */
.handle {
  position: absolute;
  width: 24px;
  height: 24px;
  margin: -12px;
  border-radius: 50%;
  cursor: grab;
  touch-action: pinch-zoom;
}

/* This makes the target larger than the button looks, for a finger. */
.handle::after {
  content: "";
  position: absolute;
  inset: -7px;
}

.number {
  position: absolute;
  inset: 0;
  z-index: 1;
  display: grid;
  place-content: center;
  border: 2px solid #f6e9d7;
  border-radius: 50%;
  background: #1b1519b0;
  color: #fff;
  font-size: 12px;
  font-weight: 700;
  line-height: 1;
  transition: opacity 0.3s;
}

[aria-pressed="true"] .number {
  z-index: 2;
  background: var(--ember);
  color: #24140c;
}

/* The sleds pass under the handles. */
.faint:not(:hover, :focus-visible) .number { opacity: 0.3 }
