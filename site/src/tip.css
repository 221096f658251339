.whisper { flex: none; }
.whisper:not(:has(.tip)) { position: absolute; }

/* It's dark and slanted, so that nobody takes it for the newspaper. */
.tip { padding: 0.5rem 0.8rem; border: 1px dashed #e58bbf; border-radius: 4px; background: #54234a; color: var(--paper); }
.whisper .tip { animation: glow 0.6s 3; }
.label { display: flex; flex-wrap: wrap; justify-content: space-between; gap: 0 0.5rem; font-size: 0.85rem; font-weight: 700; }
.label b { color: var(--gold); }
.foretold { font: italic 1.05rem/1.25 var(--font-heading); }

@keyframes glow { 50% { background: var(--swap); } }

@media (orientation: portrait), (max-height: 38rem) {
  .tip { padding: 0.2rem 0.5rem; }
  .label { font-size: 0.75rem; line-height: 1.3; }
  .foretold { font-size: 0.9rem; line-height: 1.15; }
}
