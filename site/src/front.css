.front {
  display: grid;
  grid-template: "header picture" "offer picture" "or picture" "days picture" / minmax(20rem, 27rem) 1fr;
  gap: 0.9rem 2rem;
  max-width: 96rem;
  min-height: 100dvh;
  margin: auto;
  padding: 1.5rem 1.5rem 1.5rem 3rem;
  align-content: center;
}

header { grid-area: header; display: grid; gap: 0.8rem; font: 1.1rem/1.45 var(--font-heading); }
.picture { grid-area: picture; align-self: center; }
.kicker { color: var(--gold); font-size: 0.8rem; letter-spacing: 0.16em; text-transform: uppercase; }
h1 { font-size: clamp(2.4rem, 4.6vw, 3.7rem); line-height: 1; letter-spacing: -0.02em; }
h1 i { color: #e58bbf; font-weight: 400; font-size: 0.62em; }
header .link { justify-self: start; color: var(--gold); font: inherit; }

h2 { grid-area: or; margin-bottom: -0.4rem; font-weight: 400; }
.days { grid-area: days; display: grid; gap: 0.45rem; margin: 0; padding: 0; list-style: none; }

.day {
  display: grid;
  grid-template-columns: 1fr auto;
  gap: 0 1rem;
  width: 100%;
  padding: 0.55rem 1rem;
  border: 1px solid #f8eed830;
  border-radius: var(--radius);
  background: #f8eed80d;
  color: var(--paper);
  text-align: start;
  transition: translate 0.15s, background 0.15s;
}

.day:hover { translate: 4px 0; background: #f8eed824; }
.day.suggested { background: var(--gold); color: var(--ink); }
.day strong { font: 700 1.2rem var(--font-heading); }
.blurb { grid-row: 2; font-size: 0.88rem; opacity: 0.85; }
.record { grid-area: 1 / 2 / 3; display: grid; place-content: center end; justify-items: end; }
.record :global(.stars) { font-size: 1.2rem; line-height: 1.2; }
.day:not(.suggested) :global(.stars) { color: var(--gold); }
.best { font-size: 0.8rem; white-space: nowrap; }

@media (orientation: portrait) {
  .front { grid-template: "header" "picture" "offer" "or" "days" / 1fr; max-width: 44rem; gap: 0.8rem; padding: 1.25rem; }
  .kicker { letter-spacing: 0.1em; }
  header { font-size: 1rem; }
}
