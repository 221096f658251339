.handshake {
  position: absolute;
  inset: 50% auto auto 50%;
  translate: -50% -50%;
  display: grid;
  place-content: center;
  justify-items: center;
  gap: 0;
  width: 9.2em;
  height: 9.2em;
  padding: 0;
  border: 0.25em solid var(--ink);
  border-radius: 50%;
  background: #1f7a4d;
  box-shadow: 0 0.4em 0 #24151c66, inset 0 0 0 0.25em #ffffff40;
  color: #fff;
  font: 700 clamp(10px, 2.3cqmin + 2px, 20px) var(--font-sans);
  transition: background 0.15s, scale 0.1s;
}

.handshake:hover { scale: 1.04; }
.handshake strong { font: 700 3.2em/1 var(--font-heading); }
.handshake[data-outlook="leftovers"] { background: #a8530c; }
.handshake[data-outlook="refused"] { background: #5c4a4a; }
