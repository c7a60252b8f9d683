.jobs { gap: 0.125rem; margin: 0; border: 0; box-shadow: none; }

.jobs :global([role="tab"]) {
  min-width: 0;
  margin: 0;
  padding: 0.125rem 0.45rem 0.3rem;
  border: 0;
  border-radius: 0.375rem;
  color: var(--cream);
}

.jobs :global([role="tab"][aria-selected="true"]) { background: #9c2530; box-shadow: none; }
.job { display: grid; justify-items: center; font-size: 0.95rem; line-height: 1.3; }
.stars { width: var(--stars-width, 1.8rem); height: auto; }
.stars path { fill: currentColor; opacity: 0.22; }
.stars path.won { fill: #f0b429; opacity: 1; }

@media (width < 56rem) {
  .jobs { order: 1; flex-basis: 100%; }
  .jobs :global([role="tab"]) { flex: 1; justify-content: center; padding-inline: 0; }
}
