.hand { stroke: var(--ink); stroke-width: 2.5; stroke-linejoin: round; }
.cuff { fill: var(--paper); }
.emblem { fill: none; stroke-width: 2.2; stroke-linecap: round; }

text {
  fill: var(--ink);
  stroke: none;
  font: 800 28px var(--font-sans);
  text-anchor: middle;
}
