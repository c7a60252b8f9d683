.report {
  --stars-width: 7.5rem;
  width: min(22rem, 100% - 2rem);
  border: 2px solid var(--brass);
  background: var(--paper);
  text-align: center;
}

.report::backdrop { background: #23151a26; backdrop-filter: none; }
h2 { font: 700 1.7rem var(--font-heading); }
.sum { display: flex; align-items: baseline; justify-content: space-evenly; font-size: 1.25rem; }
.sum span { display: grid; font-size: 0.85rem; }
.sum b { color: var(--foreground); font-size: 2.2rem; line-height: 1.1; }
ol { padding-left: 1.25rem; font-size: 0.9rem; text-align: start; }
.report > :global(svg) { margin-inline: auto; }
.next-star { font-style: italic; }
.whole-job span { display: inline-block; }
footer { flex-wrap: wrap; justify-content: center; }
.go-back { flex-basis: 100%; }

/* Beside the picture, the report leaves the cart in view. */
@media (width >= 56rem) {
  .report { margin-right: 0.5rem; }
}
