.handle {
  position: absolute;
  width: 24px;
  height: 24px;
  translate: -50% -50%;
  border: 2px solid #f6e9d7;
  border-radius: 50%;
  background: #1b1519b0;
  color: #fff;
  font-size: 12px;
  font-weight: 700;
  line-height: 1;
  text-align: center;
  cursor: grab;
  transition: opacity 0.3s;
}

/* This makes the target larger than the button looks, for a finger. */
.handle::after {
  content: "";
  position: absolute;
  inset: -9px;
}

.handle[aria-pressed="true"] {
  background: var(--ember);
  color: #24140c;
}

/* The sleds pass under the handles. */
.faint:not(:hover, :focus-visible) { opacity: 0.3 }
