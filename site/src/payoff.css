.payoff { pointer-events: none; }
.fading { opacity: 0; animation: fade 0.5s; }
.flying { opacity: 0; animation: fly 0.45s calc(var(--order) * 50ms) ease-in-out; }
.outward { animation-direction: reverse; animation-delay: calc(450ms + var(--order) * 50ms); }

.gain {
  fill: var(--gold);
  stroke: var(--ink);
  stroke-width: 10;
  stroke-linejoin: round;
  paint-order: stroke;
  font: 700 96px var(--font-heading);
  text-anchor: middle;
  animation: float 1.5s ease-out forwards;
}

@keyframes fade { from { opacity: 1; } }
@keyframes float { 75% { opacity: 1; } to { translate: 0 -60px; opacity: 0; } }

@keyframes fly {
  from { translate: var(--x) var(--y); opacity: 1; }
  to { rotate: 300deg; opacity: 1; }
}
