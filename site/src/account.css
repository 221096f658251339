.desk { display: grid; grid-template-columns: minmax(0, 36rem); place-content: center; min-height: 100dvh; padding: 0.75rem; }
.account { grid-template-columns: minmax(0, 1fr); }
.account :global(:is(table, thead, tr, th, td, :has(> table))) { background: none; }
.account :global(th) { white-space: normal; }
button { justify-self: start; }

@media (max-width: 30rem) {
  .desk .account { padding: 1.1rem 0.75rem; }
  .account :global(:is(th, td)) { padding-inline: 0.3rem; font-size: 0.82rem; }
}
