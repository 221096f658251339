.turnip { stroke: var(--ink); stroke-width: 2; stroke-linejoin: round; }
.leaves { fill: #4f8a45; }
.bulb { fill: #fbf3e2; }
.shoulder { fill: #b5478b; }
[data-season="spring"] .shoulder { fill: var(--spring); }
[data-season="autumn"] .shoulder { fill: var(--autumn); }
[data-season="winter"] .shoulder { fill: var(--winter); }
