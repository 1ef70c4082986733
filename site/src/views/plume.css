.puff {
  position: absolute;
  top: 7%;
  left: 45%;
  width: 10%;
  aspect-ratio: 1;
  border-radius: 50%;
  background: radial-gradient(closest-side, #efe3dccc, #efe3dc00);
  opacity: 0;
  pointer-events: none;
}

@media (prefers-reduced-motion: no-preference) {
  .puff { animation: rise 13.8s linear infinite }
}

@keyframes rise {
  0% { scale: 0.6 }
  25% { translate: -15% -45%; opacity: 0.7 }
  100% { translate: -210% -130%; scale: 2.2 }
}
