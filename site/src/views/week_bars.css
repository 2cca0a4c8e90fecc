/* The year breaks into halves or quarters, so that each bar has room for its numbers and a finger. */
.bars { --height: 5rem; display: grid; grid-template-columns: repeat(52, minmax(0, 1fr)); row-gap: 0.4rem }

.bar {
  position: relative;
  display: grid;
  align-content: end;
  gap: 0;
  height: calc(var(--height) + 2.4rem);
  border-radius: 0.3rem;
  font-size: 0.7rem;
  line-height: 1.1rem;
  text-align: center;
}

.bar:hover { background: var(--paper) }
.bar:has(:checked) { background: color-mix(in srgb, var(--yellow) 35%, transparent) }
.bar:has(:focus-visible) { outline: 2px solid var(--ring) }

input { position: absolute; inset: 0; width: 100%; height: 100%; margin: 0; opacity: 0; cursor: pointer }

.stem {
  height: calc(var(--height) * var(--share));
  margin: 0 15%;
  border-radius: 2px 2px 0 0;
  background: color-mix(in srgb, var(--alarm) 60%, var(--sheet));
}

small { border-top: 1px solid var(--rule); color: var(--muted-foreground); font: inherit; font-weight: 400 }
:checked ~ .stem { background: var(--alarm) }
:checked ~ small { border-radius: 0 0 0.3rem 0.3rem; background: var(--foreground); color: var(--sheet); font-weight: 700 }

@media (max-width: 76rem) {
  .bars { --height: 3.5rem; grid-template-columns: repeat(26, minmax(0, 1fr)) }
}

@media (max-width: 40rem) {
  .bars { --height: 2.5rem; grid-template-columns: repeat(13, minmax(0, 1fr)) }
}
