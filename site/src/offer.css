.offer {
  grid-area: offer;
  display: grid;
  justify-items: start;
  gap: 0.55rem;
  padding: 0.8rem 1rem;
  border-radius: var(--radius);
  background: var(--paper);
  color: var(--ink);
}

p { font: 1.05rem/1.3 var(--font-heading); }
.row { --gap: 0.5rem 1rem; }
#best-week { display: flex; align-items: center; gap: 0.5rem; font: 0.88rem var(--font-sans); }
#best-week :global(.stars) { color: #b9770e; font-size: 1.2rem; line-height: 1; }
