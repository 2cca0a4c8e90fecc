figure {
  --piece-size: 1.6rem;
  --label-width: 3.6rem;
  --number-width: 2.6rem;
  --hatching: repeating-linear-gradient(135deg, color-mix(in srgb, var(--alarm) 38%, transparent) 0 1px, transparent 1px 5px);
  display: grid;
  gap: 0;
  margin: 0;
  font-size: 0.8rem;
  font-variant-numeric: tabular-nums;
}

.headings { display: flex; justify-content: end; align-items: end; height: 1.5rem }
.headings span { width: var(--number-width); text-align: right }
.headings, .peak, .hours, figcaption { color: var(--muted-foreground); font-size: 0.75rem }
.clock, .count { color: var(--foreground); font-weight: 700 }
.count, .peak { justify-self: end }
.gone { color: var(--alarm) }

.lanes { position: relative; display: grid; gap: 3px }

.lane {
  display: grid;
  grid-template-columns: var(--label-width) minmax(0, 1fr) repeat(2, var(--number-width));
  place-items: center;
}

.plot { position: relative; place-self: stretch; border-bottom: 1px solid var(--rule) }
.plot svg { position: absolute; width: 100%; height: 100%; overflow: visible; scale: 1 -1 }
.shortage { position: absolute; top: 0; bottom: 0; background: var(--hatching) }

.plot path {
  fill: var(--ink);
  fill-opacity: 0.8;
  stroke: color-mix(in srgb, var(--ink) 70%, var(--foreground));
  vector-effect: non-scaling-stroke;
}

.timeline { position: absolute; inset: 0 calc(2 * var(--number-width)) -0.5rem var(--label-width) }

/* The whole chart is an invisible slider, and the playhead stands in for its thumb. */
input { width: 100%; height: 100%; margin: 0; opacity: 0; appearance: none; cursor: ew-resize }
input::-webkit-slider-thumb { appearance: none; width: 1px; height: 1px; border: 0 }
input::-moz-range-thumb { width: 1px; border: 0 }
.timeline:has(input:focus-visible) { outline: 2px solid var(--ring); outline-offset: 2px }

.future { right: 0; background: var(--sheet); opacity: 0.8 }
.future, .playhead, .call { position: absolute; top: 0; bottom: 0; pointer-events: none }
.playhead { width: 2px; margin-left: -1px; background: var(--foreground) }

.playhead::after {
  content: "";
  position: absolute;
  inset: auto -5px -2px;
  height: 12px;
  border-radius: 50%;
  background: inherit;
}

.call { bottom: 0.5rem; border-left: 1px solid var(--alarm) }

.call button {
  position: absolute;
  inset: -1.5rem auto auto -0.78rem;
  display: grid;
  place-items: center;
  width: 1.5rem;
  height: 1.5rem;
  border-radius: 50%;
  background: var(--alarm);
  box-shadow: 0 0 0 1px var(--sheet);
  color: var(--sheet);
  pointer-events: auto;
}

.call button:hover { scale: 1.15 }

@media (prefers-reduced-motion: no-preference) {
  .ringing button { z-index: 1; scale: 1.3; animation: ring 0.12s infinite alternate }
}

@keyframes ring {
  from { rotate: -18deg }
  to { rotate: 18deg }
}

.hours { position: relative; height: 1.1rem; margin: 0.65rem calc(2 * var(--number-width)) 0 var(--label-width) }
.hours span { position: absolute; translate: -50% }

figcaption { display: flex; flex-wrap: wrap; justify-content: center; gap: 0 1.2rem; margin: 0.2rem 0 0 }
figcaption > span { display: flex; align-items: center; gap: 0.3rem }
figcaption :global(svg) { color: var(--alarm) }
.swatch { width: 1.4rem; height: 0.8rem; background: var(--hatching) }

@media (max-width: 40rem) {
  figure { --piece-size: 1.5rem; --label-width: 3rem; --number-width: 2.1rem }
}
