/* As a registered number, the count can glide from one value to the next. */
@property --packs { syntax: "<number>"; inherits: true; initial-value: 0 }

.compartment {
  --piece-size: 2.1rem;
  --handle: 2.3rem;
  --along: to top;
  display: grid;
  grid-template: "well well" 1fr "packs packs" auto "worth lock" auto / 1fr auto;
  align-items: center;
  min-width: 0;
  font-size: 0.8rem;
  font-variant-numeric: tabular-nums;
  white-space: nowrap;
}

.well {
  grid-area: well;
  align-self: stretch;
  position: relative;
  min-height: 8rem;
  margin-bottom: 0.35rem;
  border-radius: 0.5rem;
  background: #121615;
  box-shadow: inset 0 3px 8px #000, 0 1px 0 #fff2;
  transition: --packs 0.12s ease-out;
}

.pile, .handle {
  --length: calc((100% - var(--handle) - 8px) * var(--packs) / var(--most));
  position: absolute;
}

/* The background repeats once for each note or roll. */
.pile {
  inset: auto 6px 4px;
  height: var(--length);
  background: linear-gradient(var(--along), #0009, #0002 min(60%, 3px), #fff2) var(--ink);
  background-size: 100% calc(100% / max(var(--packs), 1));
  border-radius: 2px;
}

.rolls .pile { background-image: linear-gradient(var(--along), #000c, #0001 35%, #fff7 65%, #0005) }

.handle {
  inset: auto 0 calc(var(--length) + 4px);
  display: grid;
  place-items: center;
  height: var(--handle);
}

/* The class on the Slider brings these rules to its input. */
input {
  position: absolute;
  inset: 0;
  width: 100%;
  height: 100%;
  margin: 0;
  opacity: 0;
  appearance: none;
  writing-mode: vertical-lr;
  direction: rtl;
  cursor: grab;
}

input:disabled { cursor: not-allowed }

/* A finger can't scroll along Chromium's own parts of a slider, and only the mouse needs the thumb. */
input::-webkit-slider-container { pointer-events: none }
input:hover::-webkit-slider-thumb { pointer-events: auto }

input::-webkit-slider-thumb { appearance: none; width: var(--handle); height: var(--handle) }
input::-moz-range-thumb { width: var(--handle); height: var(--handle) }
.well:has(:enabled:hover) .handle :global(.piece) { scale: 1.08 }
.well:has(:focus-visible) { outline: 2px solid var(--yellow); outline-offset: 2px }
.well:has(:disabled) > div { opacity: 0.5 }

.packs { grid-area: packs; padding-left: 0.25rem; font-weight: 700; line-height: 1.2 }
.worth { grid-area: worth; padding-left: 0.25rem; color: #b4beb9 }

.lock {
  grid-area: lock;
  display: grid;
  place-items: center;
  width: 1.5rem;
  height: 1.5rem;
  border-radius: 0.4rem;
  color: #98a39e;
}

.lock:hover { background: #fff2 }
.locked .lock { background: var(--yellow); color: #1d1a14 }

@media (prefers-reduced-motion: reduce) {
  .well { transition: none }
}

/* On a phone, held either way, the sliders lie flat so that a thumb can scroll from anywhere. */
@media (max-width: 40rem), (max-height: 30rem) and (pointer: coarse) {
  .compartment {
    --piece-size: 1.7rem;
    --handle: 3.3rem;
    --along: to right;
    grid-template: "well packs lock" auto "well worth lock" auto / 1fr 4rem auto;
    column-gap: 0.4rem;
    line-height: 1.2;
  }

  .rolls { --handle: 2rem }
  .well { min-height: 2.25rem; margin: 0 }

  .pile {
    inset: 5px auto 5px 4px;
    width: var(--length);
    height: auto;
    background-size: calc(100% / max(var(--packs), 1)) 100%;
  }

  .handle { inset: 0 auto 0 calc(var(--length) + 4px); width: var(--handle); height: auto }
  input { writing-mode: horizontal-tb; direction: ltr; touch-action: pan-y }
  .lock { width: 2.25rem; height: 2.25rem }
}
