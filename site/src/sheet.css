.sheet { display: grid; gap: 0.8rem; padding: 1.5rem; border-radius: 6px; background: var(--paper); color: var(--ink); }
.kicker { color: var(--faded); font-size: 0.75rem; font-weight: 700; letter-spacing: 0.14em; text-transform: uppercase; }
h1 { font-size: 1.9rem; line-height: 1.1; outline: none; }
.sheet :global(.stars) { color: #b9770e; white-space: nowrap; }

dl { display: block; margin: 0; }
dl div { display: flex; justify-content: space-between; gap: 1rem; padding: 0.2rem 0; }
dt, dd { margin: 0; color: inherit; font: inherit; }
.total { margin-top: 0.2rem; border-top: 2px solid; font: 700 1.4rem var(--font-heading); }

.rating { display: flex; align-items: center; gap: 0.9rem; font-size: 0.9rem; line-height: 1.3; }
.rating :global(.stars) { font-size: 2.1rem; }
