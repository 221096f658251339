.ticket {
  display: flex;
  flex: 1 0 auto;
  flex-direction: column;
  gap: 0.5rem;
  padding: 0.8rem 1rem;
  border-radius: 4px;
  background: var(--paper);
  color: var(--ink);
}

.top { display: flex; align-items: baseline; justify-content: space-between; font-size: 0.85rem; }
h2 { color: var(--faded); font: 700 0.72rem/1.8 var(--font-sans); letter-spacing: 0.14em; text-transform: uppercase; }
ul { margin: 0; padding: 0; font-size: 0.9rem; list-style: none; }
li { display: flex; justify-content: space-between; gap: 0.5em; margin: 0; padding: 0.15rem 0; }
.stale { color: #b3261e; text-decoration: line-through; }
.bounty { color: #1a6640; }
.total { margin-top: 0.2rem; border-top: 2px solid var(--ink); font-weight: 700; }
p { font: 1.1rem/1.35 var(--font-heading); }

/* If the ticket is too long, its lines scroll, and the total and the verdict stay where they are. */
@media (orientation: landscape) {
  .ticket { flex-shrink: 1; min-height: 0; }
  ul { min-height: 2em; overflow-y: auto; }
  .total { position: sticky; bottom: 0; background: var(--paper); }
}

@media (orientation: portrait), (max-height: 30rem) {
  .ticket { gap: 0.15rem; padding: 0.4rem 0.7rem; }
  ul { font-size: 0.78rem; }
  li { padding: 0; }
  p { font-size: 0.95rem; line-height: 1.25; }
}

/* An upright phone has room for the verdict and a run of the signals. The sum is on the handshake. */
@media (orientation: portrait) {
  .ticket { position: relative; }
  .top { position: absolute; inset: 0.4rem 0.7rem auto auto; }
  .top:has(button) ~ p::before { content: ""; float: right; width: 6rem; height: 1lh; }
  h2, b, .total, .bounty { display: none; }
  ul { display: flex; flex-wrap: wrap; gap: 0 0.9em; order: 1; }
}
