.day { display: flex; flex-direction: column; gap: 0.8rem }
.calendar { display: flex; flex-wrap: wrap; justify-content: center; gap: 0.3rem 0.8rem }
.week { display: flex; align-items: center; font-variant-numeric: tabular-nums }

.calendar :global([role="tablist"]) {
  flex: 1 1 22rem;
  display: grid;
  grid-template-columns: repeat(7, minmax(0, 1fr));
  gap: 0.25rem;
  overflow: visible;
  border: 0;
  box-shadow: none;
}

.calendar :global([role="tab"]) {
  display: grid;
  justify-content: center;
  gap: 0;
  height: auto;
  margin: 0;
  padding: 0.35rem 0;
  border: 0;
  border-radius: 0.5rem;
  background: var(--paper);
  color: var(--foreground);
  font-weight: 700;
  line-height: 1.25;
}

.calendar :global([aria-selected="true"]) { background: none; box-shadow: inset 0 0 0 2px }
.tally { color: var(--alarm); font-size: 0.75rem; font-weight: 400 }
.tally.clear { color: var(--calm) }

.story { display: grid; gap: 0.6rem; margin: 0; padding: 0 }

/* The headline keeps to one line, so that the chart stays put as it changes. */
hgroup { display: grid; gap: 0 }
hgroup p { margin: 0; color: var(--muted-foreground); font-size: 0.8rem }
.verdict { margin: 0; font: 700 clamp(1rem, 4.6vw, 1.55rem) / 1.2 var(--font-heading) }
