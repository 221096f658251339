.handbook { width: 50rem; max-width: calc(100vw - 1.5rem); background: var(--paper); color: var(--ink); }
.handbook::backdrop { background: #1d1117b0; backdrop-filter: blur(14px); }
header { display: flex; flex-wrap: wrap; align-items: center; justify-content: space-between; gap: 0.6rem; }
h2 { font: 700 1.8rem var(--font-heading); }
.chart { --hand-width: max(9.5%, 3.4rem); padding: 0.7rem; border-radius: var(--radius); background: #ecd9b0; }

h3 { margin-top: 1.2rem; font: 700 1.3rem var(--font-heading); }

ul, dl {
  display: grid;
  grid-template-columns: repeat(auto-fit, minmax(16rem, 1fr));
  gap: 0.7rem 1.6rem;
  margin-bottom: 0;
  padding: 0;
  font-size: 0.9rem;
  line-height: 1.4;
  list-style: none;
}

li { margin: 0; }
b { color: var(--swap); }
dl { margin-top: 0.5rem; }
dl div { display: block; }
dt, dd { margin: 0; color: inherit; font: inherit; }
dt { color: var(--swap); font-weight: 700; }
.keys { margin-block: 1rem 0.7rem; display: flex; flex-wrap: wrap; gap: 0.3rem 1.4rem; color: var(--faded); font-size: 0.85rem; }

@media (hover: none) {
  .keys { display: none; }
}
