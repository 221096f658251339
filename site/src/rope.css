.edge, .hemp, .twist { fill: none; stroke-linecap: round; }
.edge { stroke: var(--ink); stroke-width: 13; }
.hemp { stroke: #ffe39a; stroke-width: 9; }
.twist { stroke: #c08a36; stroke-width: 9; stroke-dasharray: 3 10; stroke-linecap: butt; }
.spotlight { fill: #43263a; }
.lasso { animation: tighten 0.18s ease-out; }

.broken .spotlight { fill: #6b2525; }
.broken .hemp { stroke: #ff6a55; }
.broken .twist { stroke: var(--ink); stroke-dasharray: 12 26; }

@keyframes tighten { from { transform: scale(1.3); opacity: 0; } }
