.home {
  display: grid;
  grid-template-columns: minmax(0, 1fr) minmax(19rem, 24rem);
  align-items: center;
  gap: 1.75rem;
  max-width: 84rem;
  min-height: 100dvh;
  margin: auto;
  padding: 1.5rem 2rem;
}

.story { font: italic 1.1rem/1.4 var(--font-heading); }
footer { display: flex; flex-wrap: wrap; align-items: center; gap: 0.6rem; }

@media (orientation: portrait) {
  .home { grid-template-columns: minmax(0, 1fr); align-content: center; gap: 0.75rem; max-width: 44rem; padding: 0.75rem; }
  .home .evening { gap: 0.6rem; padding: 1.1rem; }
}

/* A week's evening is taller than a phone on its side, and the delivery mustn't go below the fold. */
@media (orientation: landscape) and (max-height: 38rem) {
  .home:has(:global(.overnight)) { align-items: start; }
}
