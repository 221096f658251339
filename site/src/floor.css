.turnip { stroke: var(--ink); stroke-width: 2; stroke-linejoin: round; }
.leaves { fill: #4f8a45; }
.bulb { fill: #fbf3e2; }
