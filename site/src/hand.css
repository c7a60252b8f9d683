.in-hand {
  position: fixed;
  inset: 0;
  z-index: 10;
  width: 100%;
  height: 100%;
  opacity: 0.85;
  pointer-events: none;
}
