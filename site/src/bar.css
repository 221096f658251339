.bar {
  grid-area: bar;
  display: flex;
  align-items: center;
  gap: 2.2rem;
  padding: 0.45rem 1.25rem;
  background: #1d1117;
}

h1 { color: var(--gold); font-size: 1.5rem; }
dl { display: flex; flex: 1; gap: 2.2rem; min-width: 0; margin: 0; }
dt { color: #c9b297; font-size: 0.68rem; letter-spacing: 0.12em; text-transform: uppercase; white-space: nowrap; }

dd {
  display: flex;
  gap: 0.6em;
  margin: 0;
  font: 700 1.45rem/1.2 var(--font-heading);
  font-variant-numeric: tabular-nums;
  white-space: nowrap;
}

.closing dd { color: #ff8a75; animation: pulse 0.5s infinite alternate; }
dd :global(.stars) { color: var(--gold); }
.laden dt { color: var(--laden); }

/* These words are stacked over the stars, so that they make the bar neither wider nor taller. */
.held { position: relative; height: 1lh; color: var(--laden); letter-spacing: 0; text-transform: none; }
.held span { position: absolute; bottom: -0.1em; width: 5.5em; line-height: 1; white-space: normal; }

.heap svg { display: inline; height: 1em; margin-right: 0.15em; vertical-align: -0.12em; }
.season { font: 0.8rem var(--font-sans); }
#debt { color: #ff8a75; font-size: 0.9rem; white-space: nowrap; }
.buttons { display: flex; gap: 0.25rem; }
.buttons :global(button) { color: var(--paper); }
.buttons :global(button:hover) { background: #f8eed824; }

@keyframes pulse { to { opacity: 0.55; } }

@media (max-width: 60rem) {
  .bar, dl { gap: 0.9rem; }
  .bar { padding-inline: 0.7rem 0.3rem; }
  dd { gap: 0.3em; font-size: 1.1rem; }
  dt { font-size: 0.6rem; }
  dd:has(.heap + .heap) { font-size: 0.8rem; line-height: 1.65; }
  h1, .season { position: absolute; width: 1px; height: 1px; overflow: hidden; clip-path: inset(50%); }
}

/* A narrow bar gives a debt a line of its own. It can't change during a day, so the pit stays put. */
@media (max-width: 44rem) {
  .bar:has(#debt) { flex-wrap: wrap; row-gap: 0; padding-bottom: 0.2rem; }
  #debt { order: 1; width: 100%; font-size: 0.78rem; }
}
