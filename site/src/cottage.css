.scene { display: block; width: 100%; border-radius: 14px; }
.inked { stroke: var(--ink); stroke-width: 3.5; stroke-linecap: round; stroke-linejoin: round; }
.smoke { fill: #e8dce6; stroke: none; opacity: 0; animation: smoke 3.9s linear infinite; }

.cart { animation: arrive 1.4s ease-out; }
.wheel { animation: roll 1.4s ease-out; }
.load { opacity: 0; transform-origin: 0 -98px; animation: unload 1.5s 1.4s backwards; }
.passing { animation: pass 9s linear forwards; }
.passing .wheel { animation: roll 3.2s linear 3; }
.tumbling { animation: tumble 0.55s ease-in backwards; }

@keyframes smoke { 20% { opacity: 0.6; } to { translate: 50px -130px; } }
@keyframes arrive { from { translate: -480px 0; } }
@keyframes pass { from { translate: -400px 0; } to { translate: 980px 0; } }
@keyframes roll { from { rotate: -720deg; } }
@keyframes unload { from { opacity: 1; } to { opacity: 1; scale: 1 0; } }

@keyframes tumble {
  from { translate: -330px -30px; rotate: -400deg; opacity: 0; }
  10% { opacity: 1; }
  50% { translate: -150px -150px; }
}
