canvas {
  position: absolute;
  inset: 0;
  width: 100%;
  height: 100%;
  transition: opacity 0.5s;
}

.outdated { opacity: 0.55 }
