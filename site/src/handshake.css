/* In a small pit it shrinks to the clearing. Its rim and its figure give way, and its words wrap. */
.handshake {
  --rim: min(0.25em, 0.6cqmin);
  position: absolute;
  inset: 50% auto auto 50%;
  translate: -50% -50%;
  display: grid;
  place-content: center;
  justify-items: center;
  gap: 0;
  container-type: size;
  width: clamp(44px, 100% * var(--clearing-width), 9.2em);
  height: clamp(44px, 100% * var(--clearing-height), 9.2em);
  padding: 0;
  border: var(--rim) solid var(--ink);
  border-radius: 4.6em;
  background: #1f7a4d;
  box-shadow: 0 0.4em 0 #24151c66, inset 0 0 0 var(--rim) #ffffff40;
  color: #fff;
  font: 700 clamp(10px, 2.3cqmin + 2px, 20px) var(--font-sans);
  text-align: center;
  transition: background 0.15s, scale 0.1s;
}

.handshake:hover { scale: 1.04; }
.handshake strong { font: 700 min(3.2em, 37cqmin)/1 var(--font-heading); }
.handshake span { text-wrap: balance; }
.handshake[data-outlook="leftovers"] { background: #a8530c; }
.handshake[data-outlook="refused"] { background: #5c4a4a; }
