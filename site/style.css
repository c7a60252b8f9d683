@import "stet/look";

@palette { color: #a3272f; gray: warm; }

:root {
  --font-heading: "Iowan Old Style", "Palatino Linotype", Palatino, Georgia, "Liberation Serif", serif;
  --brass: #e2b657;
  --warn: #ffd23f;
  --paper: light-dark(#fbf3e1, #2b1d22);
  --night: #23151a;
  --cream: #f8edd4;
}

/* The page fills the window, and scrolls if that's too short for the picture and the shelf. */
.hotel {
  display: grid;
  grid-template: auto 1fr / minmax(0, 1fr);
  min-height: max(100dvh, 36rem);
}

.hotel > header {
  display: flex;
  flex-wrap: wrap;
  align-items: center;
  gap: 0.25rem 1.5rem;
  padding: 0.375rem 1rem;
  border-bottom: 2px solid var(--brass);
  background: var(--night);
  color: var(--cream);
}

.extras { display: flex; margin-left: auto; }

h1 {
  margin: 0;
  color: var(--brass);
  font-size: 1.5rem;
  font-weight: 400;
  font-style: italic;
}

.job-panel {
  display: grid;
  height: 100%;
  margin: 0;
  padding: 0;
  grid-template: "stage panel" 1fr "tray panel" auto / minmax(0, 1fr) 23rem;
}

/* In their usual corner, toasts would cover the roll button. */
.toasts { --toasts-inset: 8rem auto auto 1rem; }

/* Over a smaller picture they would cover the load, so they go over the top of the panel. */
@media (width < 80rem) {
  .toasts { --toasts-inset: 0.25rem 0.25rem auto auto; width: 22.5rem; }
  .toast { font-size: 0.8rem; }
}

/* In a narrow window everything goes in one column, and the page scrolls. */
@media (width < 56rem) {
  .hotel { min-height: 100dvh; }
  .hotel > header { gap: 0 0.5rem; padding: 0 0.75rem 0.125rem; }
  h1 { padding-block: 0.25rem; font-size: 1.25rem; }
  .job-panel { display: flex; flex-direction: column; background: var(--paper); }

  /* A hint's notice stays up while the player stacks, so it goes over the header. */
  .toasts {
    --toasts-inset: 0.25rem auto auto 0.25rem;
    width: min(32rem, 100% - 0.5rem);
    max-width: none;
  }
}
