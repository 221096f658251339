/* The drawing has to fill its box exactly, since the pointer is measured against that box. */
.pit { position: relative; width: min(100cqw, 100cqh * var(--shape)); outline: none; }
svg { display: block; width: 100%; touch-action: none; user-select: none; -webkit-user-select: none; }
.place { cursor: pointer; outline: none; }
.reach { fill: transparent; }
.place:focus-visible .reach { stroke: var(--gold); stroke-width: 3; }
