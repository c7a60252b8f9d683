#scene {
  display: block;
  contain: size;
  width: 100%;
  height: 100%;
  background: #16454a;
  user-select: none;
}

/* This changes nothing that's seen. Chromium counts what has an :active style as a thing to tap, and
   would otherwise give a touch near the picture's edge to the button beside it. */
#scene:active { user-select: none; }

.rolling { pointer-events: none; }
