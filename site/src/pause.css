.ways-out { display: flex; align-items: start; gap: 0.9rem; }
.ways-out div { display: grid; gap: 0.3rem; width: 11.5rem; }
.ways-out p { font-size: 0.85rem; line-height: 1.3; }
.ways-out p:only-child { grid-column: 1 / -1; }
#loses b, #wont-count b { color: #9c1d16; }
#keeps b { color: #1c6138; }

@media (max-width: 42rem) {
  .ways-out { flex-direction: column; align-items: stretch; gap: 0.6rem; }
  .ways-out div { grid-template-columns: auto 1fr; align-items: center; gap: 0.7rem; width: auto; }
  .ways-out div button { min-width: 8.75rem; }
}
