.overnight { display: grid; gap: 0.5rem; padding: 0.7rem 0.8rem; border-radius: 4px; background: #ecd9b0; }
ul { margin: 0; padding: 0; font-size: 0.9rem; list-style: none; }
li { display: flex; justify-content: space-between; gap: 1rem; margin: 0; white-space: nowrap; }
li b { text-align: end; white-space: normal; }
#uncounted b { color: #9c1d16; }
#tomorrow { font: 700 1.05rem/1.3 var(--font-heading); }
