.home {
  display: grid;
  grid-template-columns: minmax(0, 1fr) minmax(19rem, 24rem);
  align-items: center;
  gap: 1.75rem;
  max-width: 84rem;
  min-height: 100dvh;
  margin: auto;
  padding: 1.5rem 2rem;
}

.sheet { display: grid; gap: 0.8rem; padding: 1.5rem; border-radius: 6px; background: var(--paper); color: var(--ink); }
.kicker { color: var(--faded); font-size: 0.75rem; font-weight: 700; letter-spacing: 0.14em; text-transform: uppercase; }
h1 { font-size: 1.9rem; line-height: 1.1; outline: none; }
.story { font: italic 1.1rem/1.4 var(--font-heading); }

dl { display: block; margin: 0; }
dl div { display: flex; justify-content: space-between; gap: 1rem; padding: 0.2rem 0; }
dt, dd { margin: 0; color: inherit; font: inherit; }
.total { margin-top: 0.2rem; border-top: 2px solid; font: 700 1.4rem var(--font-heading); }

.rating { display: flex; align-items: center; gap: 0.9rem; font-size: 0.9rem; line-height: 1.3; }
.rating :global(.stars) { color: #b9770e; font-size: 2.1rem; white-space: nowrap; }
footer { display: flex; flex-wrap: wrap; align-items: center; gap: 0.6rem; }

@media (orientation: portrait) {
  .home { grid-template-columns: minmax(0, 1fr); align-content: center; gap: 0.75rem; max-width: 44rem; padding: 0.75rem; }
  .sheet { gap: 0.6rem; padding: 1.1rem; }
}

/* A week's evening is taller than a phone on its side, and the delivery mustn't go below the fold. */
@media (orientation: landscape) and (max-height: 38rem) {
  .home:has(:global(.overnight)) { align-items: start; }
}
