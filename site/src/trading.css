.trading {
  display: grid;
  grid-template: "bar bar" auto "hall side" minmax(0, 1fr) / minmax(0, 1fr) clamp(17rem, 24vw, 21rem);
  height: 100dvh;
}

.hall { grid-area: hall; container-type: size; display: grid; place-items: center; }

aside {
  grid-area: side;
  display: flex;
  flex-direction: column;
  gap: 0.9rem;
  padding: 1rem 1rem 1rem 0.25rem;
  overflow-y: auto;
}

/* The reminder may be pushed off the screen, but these never are. */
.papers { display: flex; flex: 1 0 auto; flex-direction: column; gap: inherit; max-height: 100%; }

.bell {
  position: fixed;
  inset: 0;
  display: grid;
  place-content: center;
  justify-items: center;
  background: #1d1117c0;
  color: var(--gold);
  font: 700 3.2rem var(--font-heading);
}

.swinging { transform-origin: 50% 10%; animation: swing 0.3s ease-in-out infinite alternate; }
.swinging :global(svg) { width: 9rem; height: 9rem; }

@keyframes swing { from { rotate: -18deg; } to { rotate: 18deg; } }

@media (max-height: 30rem) {
  aside { gap: 0.35rem; padding: 0.5rem 0.5rem 0.5rem 0.25rem; }
}

@media (orientation: portrait) {
  .trading { grid-template: "bar" auto "hall" minmax(0, 1fr) "side" 8.5rem / minmax(0, 1fr); }

  /* A week keeps room for a tip all day, so that the pit stays put when one comes or goes. */
  .in-week { grid-template-rows: auto minmax(0, 1fr) 11.4rem; }
  aside { gap: 0.35rem; padding: 0 0.5rem 0.5rem; }
}

@media (orientation: portrait), (max-height: 38rem) {
  .reminder { display: none; }
}
