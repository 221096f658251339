.figure { stroke: var(--ink); stroke-width: 2.5; stroke-linejoin: round; stroke-linecap: round; }
.idle { filter: brightness(0.68) saturate(0.7); }
.shirt { fill: var(--paper); }
.rail { fill: #7a5232; }
.sleeve { fill: none; stroke-width: 18; }
.sleeve.outline { stroke-width: 23; }

.arm {
  --turn: 1;
  transform-origin: calc(var(--turn) * 30px) 18px;
  animation: raise 0.3s ease-out, wave 0.9s var(--offbeat) ease-in-out infinite alternate;
  animation-composition: add;
}

.arm.left { --turn: -1; }
.tiring .arm { animation-duration: 0.3s, 0.14s; }
.flourish { animation: flourish 0.6s ease-out; }

text { stroke: none; text-anchor: middle; }
.name {
  fill: #f3e3c6;
  stroke: #3a2420;
  stroke-width: 3;
  paint-order: stroke;
  font: italic 17px var(--font-heading);
}

.board { fill: var(--sell); color: var(--ink); }
[data-shout="BUY"] { fill: var(--buy); color: var(--paper); }
[data-shout="SWAP"] { fill: var(--swap); color: var(--paper); }
.verb { fill: currentColor; font: 800 22px var(--font-heading); letter-spacing: 2px; }
.what { fill: currentColor; font: 600 15px var(--font-sans); }
.patience { fill: currentColor; stroke: none; opacity: 0.55; transition: width 0.1s linear; }
.tiring .patience { fill: #ff5340; opacity: 1; }

@keyframes raise { from { transform: rotate(calc(var(--turn) * 60deg)) scale(0.5); } }
@keyframes wave { to { transform: rotate(calc(var(--turn) * 4deg)); } }
@keyframes flourish { 30% { transform: scale(1.35); } }
