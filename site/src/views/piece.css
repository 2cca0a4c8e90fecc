.piece {
  --size: var(--piece-size, 1.75rem);
  display: inline-grid;
  flex: none;
  place-content: center;
  height: var(--size);
  color: #1d1a14;
  font-size: calc(var(--size) * 0.39);
  font-weight: 700;
  line-height: 1;
  white-space: nowrap;
  word-spacing: -0.15em;
}

.coin {
  width: var(--size);
  border-radius: 50%;
  background: linear-gradient(135deg, #fff8, transparent 60%) var(--ink);
  box-shadow: inset 0 0 0 1px #0004, inset 0 0 0 3px #fff3, 0 1px 2px #0004;
}

/* The one-real coin has a steel center in a gold ring. */
.money-coin_100 { background: radial-gradient(#e8ebed 54%, var(--ink) 57%) }

.note {
  width: calc(var(--size) * 1.85);
  border-radius: 3px;
  background: radial-gradient(circle, #fff8 34%, #fff2 36%) var(--ink);
  box-shadow: inset 0 0 0 2px var(--ink), inset 0 0 0 3px #fff8, 0 1px 2px #0005;
}
