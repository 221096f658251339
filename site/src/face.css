.line { fill: none; }

.mouth {
  fill: #5e1622;
  stroke-width: 2;
  transform-origin: 0 12px;
  animation: shout 0.34s var(--offbeat) ease-in-out infinite alternate;
}

@keyframes shout { to { transform: scale(0.8, 0.4); } }
