#scene {
  display: block;
  contain: size;
  width: 100%;
  height: 100%;
  background: #16454a;
  user-select: none;
}

.rolling { pointer-events: none; }
