.panel {
  --good: light-dark(#1d7048, #7fd6a4);
  --bad: light-dark(#b3261e, #ff9a8f);
  grid-area: panel;
  display: grid;
  grid-template-rows: minmax(0, 1fr) auto;
  contain: size;
  border-left: 2px solid var(--brass);
  background: var(--paper);
}

.sheet {
  display: grid;
  grid-auto-rows: max-content;
  align-content: start;
  gap: 0.75rem;
  padding: 0.875rem 1rem;
  overflow-y: auto;
}

h2 { margin: 0; font: 700 1.6rem/1.15 var(--font-heading); }

h3 {
  margin: 0;
  font: 600 0.72rem var(--font-sans);
  letter-spacing: 0.06em;
  text-transform: uppercase;
}

p { margin: 0; }
hgroup p { font-size: 0.9rem; }
hgroup .par { margin-top: 0.25rem; font-size: 0.78rem; }

.par strong {
  padding: 0.1rem 0.4rem;
  border-radius: 0.25rem;
  background: var(--brass);
  color: var(--night);
}

.advice {
  padding-left: 0.75rem;
  border-left: 3px solid var(--brass);
  font: italic 1rem/1.3 var(--font-heading);
}

.advice small {
  display: block;
  color: var(--muted-foreground);
  font: 0.75rem/1.6 var(--font-sans);
}

.count {
  flex-basis: 100%;
  color: var(--good);
  font-size: 0.78rem;
  line-height: 1.3;
  text-align: center;
}

.count span { display: inline-block; }
.count.waiting { color: var(--foreground); }
footer > :global(button) { min-height: 2.75rem; }

footer {
  position: sticky;
  bottom: 0;
  display: flex;
  flex-wrap: wrap;
  gap: 0.25rem 0.375rem;
  padding: 0.375rem 1rem 0.75rem;
  border-top: 1px solid var(--border);
  background: var(--paper);
}

.roll { flex: 1; font-size: 1.1rem; }

/* Three buttons have to share the row. */
footer:has(> :nth-child(4)) > :global(button) { gap: 0.25rem; padding-inline: 0.4rem; }
footer:has(> :nth-child(4)) > .roll { font-size: 1rem; }

.limits { display: grid; grid-template-columns: 1fr 1fr; gap: 0.5rem; }

.limit {
  padding: 0.5rem 0.75rem;
  border-radius: 0.5rem;
  background: color-mix(in srgb, currentColor 10%, transparent);
}

.limit.enough { color: var(--good); }
.limit.short { color: var(--bad); }

.figure {
  display: flex;
  align-items: center;
  justify-content: space-between;
  font-size: 1.75rem;
  font-weight: 700;
  line-height: 1.2;
}

.figure :global(svg) { width: 1.25rem; height: 1.25rem; }
.needed { color: var(--foreground); font-size: 0.8rem; }

.groups { display: grid; gap: 0.25rem; margin: 0; padding: 0; border: 0; }
.groups .muted { font-size: 0.78rem; }

.axis {
  display: flex;
  justify-content: space-between;
  padding-left: 8.75rem;
  color: var(--muted-foreground);
  font-size: 0.72rem;
}

ul { margin: 0 -0.25rem; padding: 0; list-style: none; }

li {
  display: grid;
  grid-template-columns: 8.5rem 1.9rem minmax(0, 1fr) 1.9rem;
  align-items: center;
  margin: 0;
  padding: 0 0.25rem;
  border-radius: 0.25rem;
  font-size: 0.8rem;
}

li:hover, li.chosen { background: color-mix(in srgb, currentColor 9%, transparent); }
li:focus-visible { outline-offset: -2px; }
.name { white-space: nowrap; }
li svg { width: 100%; height: 1.4rem; }
.bar { fill: light-dark(#63b189, #3f8f66); }
li.short .bar { fill: #de6a5c; }
.level, .route { stroke: currentColor; vector-effect: non-scaling-stroke; }
.level { opacity: 0.25; }
.route { stroke-dasharray: 3 2.6; }

.lean {
  position: relative;
  border-radius: 0.25rem;
  font-variant-numeric: tabular-nums;
  text-align: center;
}

.overreach {
  grid-column: 2 / -1;
  border-radius: 0.25rem;
  color: var(--bad);
  line-height: 1.4rem;
  text-align: center;
}

.weakest { background: var(--warn); color: #23151a; font-weight: 700; }

/* The panel's parts join the page's own column, so that the safe slopes can go right under the
   picture, and the footer can stick to the window. */
@media (width < 56rem) {
  .panel, .sheet { display: contents; }
  .sheet > :global(*) { width: auto; margin: 0.75rem 1rem 0; }
  .sheet > .advice { margin-bottom: 0.875rem; }
  .sheet > .limits { order: -1; gap: 0.25rem; margin: 0.25rem 0.5rem; }

  .limit {
    display: grid;
    grid-template-columns: 1fr auto;
    align-items: center;
    padding: 0.2rem 0.375rem;
  }

  .limit h3 { font-size: 0.65rem; letter-spacing: 0.02em; }
  .figure { grid-area: 1 / 2 / 3; gap: 0.125rem; font-size: 1.05rem; }
  .figure :global(svg) { width: 0.9rem; height: 0.9rem; }
  .needed { font-size: 0.68rem; line-height: 1.2; }

  footer { row-gap: 0.125rem; padding: 0.125rem 0.5rem 0.25rem; }
  footer > :global(button) { min-height: 2.5rem; }
  .count { font-size: min(0.78rem, 3.1vw); }
}
