.code { display: grid; gap: 0.2rem; font-size: 0.85rem; line-height: 1.35; text-align: center; }
ol { display: flex; flex-wrap: wrap; justify-content: center; margin: 0 0 0.2rem; padding: 0; list-style: none; }
li { width: var(--hand-width, 20%); margin: 0; }
svg { display: block; width: 100%; }

.coach {
  flex: none;
  padding: 0.8rem 1rem;
  border-radius: 4px;
  background: var(--gold);
  color: var(--ink);
  font: 1.1rem/1.35 var(--font-heading);
}

.tracing {
  fill: none;
  stroke: #fffdf6;
  stroke-width: 10;
  stroke-linecap: round;
  stroke-dasharray: 0 24;
  animation: march 0.6s linear infinite;
}

@keyframes march { to { stroke-dashoffset: -24; } }

@media (orientation: portrait), (max-height: 30rem) {
  .coach { padding: 0.35rem 0.7rem; font-size: 0.9rem; line-height: 1.2; }
}
