.gazette {
  flex: none;
  min-height: 8.6rem;
  padding: 0.5rem 1rem 0.7rem;
  background: #d9ceb8;
  color: var(--ink);
  text-align: center;
  transition: background 0.4s, box-shadow 0.4s;
}

.fresh { background: #fffdf6; box-shadow: inset 0 0 0 3px #e2503c; }
h2 { margin-bottom: 0.45rem; border-bottom: 3px double; font: italic 700 1.05rem/1.6 var(--font-heading); }
.headline { font: 700 1.15rem/1.2 var(--font-heading); animation: print 0.5s ease-out; }
.effect { margin-top: 0.3rem; font-size: 0.85rem; }

.newsboy, .mark { stroke: var(--ink); stroke-width: 2.5; stroke-linecap: round; stroke-linejoin: round; }
.newsboy { pointer-events: none; transition: transform 0.1s linear; }
.body { animation: bob 0.18s infinite alternate; }
.leg { fill: none; stroke-width: 6; transform-origin: 0 14px; animation: run 0.18s infinite alternate; }
.leg.other { animation-direction: alternate-reverse; }
.leg.arm { animation: none; }
text { fill: var(--ink); stroke: none; font: 800 16px var(--font-heading); text-anchor: middle; }

.heard path { fill: var(--ink); stroke: none; }

@keyframes print { from { scale: 1.25; opacity: 0; } }
@keyframes bob { to { translate: 0 -4px; } }
@keyframes run { from { rotate: -32deg; } to { rotate: 32deg; } }

@media (orientation: portrait), (max-height: 30rem) {
  .gazette { min-height: 2.6rem; padding: 0.25rem 0.5rem; align-content: center; }
  h2 { display: none; }
  .headline { font-size: 0.92rem; }
  .effect { margin: 0; font-size: 0.75rem; }
}
