.help {
  width: min(46rem, 100% - 1.5rem);
  max-width: none;
  border: 2px solid var(--brass);
  background: var(--paper);
}

h2 { outline: none; font: 700 1.6rem var(--font-heading); }
h3 { margin-block: 0; font: 700 1.1rem var(--font-heading); }
.examples { display: grid; grid-template-columns: repeat(3, 1fr); gap: 0.625rem; }
figure { margin: 0; }

figure svg {
  width: 100%;
  max-height: 9rem;
  border-radius: 0.5rem;
  background: #16454a;
  pointer-events: none;
}

figcaption { font-size: 0.8rem; line-height: 1.3; }
.ramp { fill: #0b2427; }
