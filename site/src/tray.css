.tray {
  grid-area: tray;
  display: grid;
  grid-template-columns: minmax(0, 1fr);
  gap: 0.5rem;
  padding: 0.5rem 1rem 0.625rem;
  background: var(--night);
  color: var(--cream);
}

.tray[inert] > * { opacity: 0.4; }

.tools {
  display: flex;
  flex-wrap: wrap;
  align-items: center;
  justify-content: space-between;
  gap: 0.25rem 1rem;
}

.tag { display: grid; flex: 1 1 15rem; margin: 0; line-height: 1.25; }
.tag span { color: #cdbba5; font-size: 0.85rem; }
.buttons { display: flex; gap: 0.25rem; }

.shelf {
  display: grid;
  grid-template-columns: repeat(auto-fill, minmax(5.4rem, 1fr));
  gap: 0.375rem;
}

.tile {
  position: relative;
  display: grid;
  justify-items: center;
  align-content: start;
  gap: 0.125rem;
  padding: 0.3rem 0.125rem;
  border: 1px solid #ffffff1f;
  border-radius: 0.5rem;
  background: #47303a;
  color: var(--cream);
  font-size: 0.7rem;
  line-height: 1.2;
  text-align: center;
  cursor: grab;
  touch-action: none;
  user-select: none;
}

button.tile:hover { border-color: var(--brass); }
.tile[aria-pressed="true"] { border-color: #fff; }
.tile > svg:first-child { width: 100%; height: 3.2rem; }
.tile :global(text) { display: none; }
.tile.loaded { background: none; color: #b9a693; cursor: pointer; }
.tile.loaded > svg:first-child { opacity: 0.3; }

.gone { border-style: dashed; background: none; color: #b9a693; cursor: default; touch-action: auto; }
.gone > svg:first-child { opacity: 0.3; filter: grayscale(1); }

.gone strong {
  position: absolute;
  top: 0.75rem;
  justify-self: center;
  padding: 0.05rem 0.25rem;
  border-radius: 0.2rem;
  background: #8fd9ab;
  color: var(--night);
  rotate: -8deg;
}

.gone.lost strong { background: #ff9a8f; }

.tile > :global(svg:last-child) {
  position: absolute;
  top: 0.25rem;
  right: 0.25rem;
  color: #8fd9ab;
}

/* Smaller tiles leave more of the window for the picture. */
.crowded .tile > svg:first-child { height: 2.4rem; }

/* With each word under its icon, the tools fit on one row. */
@media (width < 72rem) {
  .buttons > :global(button:not(.icon)) {
    flex-direction: column;
    gap: 0;
    padding: 0 0.375rem;
    font-size: 0.7rem;
    line-height: 1.1;
  }
}

@media (width < 56rem) {
  .tray { gap: 0.375rem; padding: 0.25rem 0.5rem 0.5rem; }
  .tag { font-size: 0.9rem; }
  .buttons { flex: 1 1 auto; gap: 0.2rem; }
  .buttons > :global(button) { flex: 1 1 auto; width: auto; min-width: 0; padding-inline: 0.25rem; }
  .shelf { grid-template-columns: repeat(auto-fill, minmax(4.2rem, 1fr)); gap: 0.25rem; }
  .tile { padding-block: 0.15rem; }
  .tile > svg:first-child { height: 1.9rem; }

  /* The whole shelf has to fit under the cart, since a finger on a tile drags and can't scroll. */
  .crowded { grid-template-columns: repeat(auto-fill, minmax(3.6rem, 1fr)); gap: 0.2rem; }

  .crowded .tile {
    grid-template-columns: minmax(0, 1fr);
    gap: 0;
    padding: 0.15rem 0.1rem;
    font-size: 0.6rem;
  }

  .crowded .tile > svg:first-child { height: 1.6rem; }
  .crowded span { max-width: 100%; overflow: hidden; text-overflow: ellipsis; white-space: nowrap; }
  .gone strong { top: 0.5rem; }
}
