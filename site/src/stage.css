.stage {
  grid-area: stage;
  position: relative;
  display: grid;
  grid-template: minmax(18rem, 1fr) / minmax(0, 1fr);
}

.controls {
  position: absolute;
  inset: 0.75rem 1rem auto;
  display: flex;
  align-items: start;
  justify-content: space-between;
  gap: 0.5rem;
  pointer-events: none;
}

.controls > * { pointer-events: auto; }
.buttons { display: flex; gap: 0.25rem; }

.plate {
  padding: 0.4rem 0.75rem;
  border-radius: 0.5rem;
  background: #23151ad9;
  color: var(--cream);
  font-size: 0.85rem;
}

.gauge { display: grid; margin: 0; font-variant-numeric: tabular-nums; text-align: end; }
.gauge strong { color: var(--warn); font-size: 1.3rem; line-height: 1.2; }
.trial { display: grid; grid-template-columns: auto 1fr; width: 14rem; }
.trial label { font-size: inherit; }
.trial output { text-align: end; color: var(--warn); font-variant-numeric: tabular-nums; }
.trial input { grid-column: 1 / -1; width: 100%; margin: 0; accent-color: var(--brass); }

.caption {
  position: absolute;
  inset: auto 1rem 0.25rem;
  width: fit-content;
  margin: 0 auto;
  padding: 0.3rem 0.875rem;
  border-radius: 1rem;
  background: var(--cream);
  box-shadow: 0 2px 8px #0006;
  color: var(--night);
  font-size: 0.95rem;
  line-height: 1.3;
  text-align: center;
  pointer-events: none;
}

/* In a smaller picture the controls and the caption would lie over the load, so each has a row. */
@media (width < 80rem) {
  .stage { grid-template-rows: 3rem minmax(16rem, 1fr) minmax(3rem, auto); }

  .controls {
    position: static;
    order: -1;
    align-items: center;
    padding-inline: 1rem;
    background: var(--night);
  }

  .plate { padding: 0; font-size: 0.78rem; }
  .gauge strong { font-size: 1rem; }
  .trial { grid-template-columns: 5.4rem 1fr; align-items: center; width: min(18rem, 55%); }

  .trial label, .trial output {
    grid-column: 1;
    line-height: 1.2;
    text-align: start;
    white-space: nowrap;
  }

  .trial input { grid-area: 1 / 2 / 3 / 3; }

  .caption {
    position: static;
    align-content: center;
    width: auto;
    margin: 0;
    padding-block: 0.15rem;
    border-radius: 0;
    box-shadow: none;
    font-size: 0.85rem;
  }
}

@media (width < 56rem) {
  .stage {
    order: -2;
    grid-template-rows: 3rem clamp(16rem, 38dvh - 3rem, 120vw) minmax(3rem, auto);
  }

  .controls { padding-inline: 0.5rem; }
}
