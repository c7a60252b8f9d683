#scene {
  display: block;
  width: 100%;
  height: 100%;
  background: #16454a;
  user-select: none;
}

.aboard { cursor: grab; }
.selection { fill: none; stroke: #fff; stroke-width: 1.1; stroke-dasharray: 3 2; }
