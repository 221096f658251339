.trading {
  display: grid;
  grid-template: "bar bar" auto "hall side" minmax(0, 1fr) / minmax(0, 1fr) clamp(14rem, 24vw, 21rem);
  height: 100dvh;
}

.hall { grid-area: hall; container-type: size; display: grid; place-items: center; }

@media (orientation: portrait) {
  .trading { grid-template: "bar" auto "hall" minmax(0, 1fr) "side" 8.5rem / minmax(0, 1fr); }
}
