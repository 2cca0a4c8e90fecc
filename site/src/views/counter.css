/* The least height keeps the page from jumping as the customers go by. */
.counter {
  display: grid;
  align-content: start;
  gap: 0.4rem;
  min-height: 10.2rem;
  padding: 0.65rem 0.8rem;
  border-radius: 0.7rem;
  background: var(--paper);
  font-variant-numeric: tabular-nums;
}

.stopped { background: color-mix(in srgb, var(--alarm) 9%, var(--sheet)) }

header { display: flex; flex-wrap: wrap; align-items: center; gap: 0.3rem }
.play { min-width: 7.6rem }
h3 { margin: 0 0 0 0.4rem; font-size: 0.95rem }
h4 { margin: 0 0 0.2rem; color: var(--muted-foreground); font-size: 0.78rem; font-weight: 400 }

.heaps { display: grid; grid-template-columns: minmax(35%, auto) 1fr; gap: 0.4rem 1.5rem }
ul { display: flex; flex-wrap: wrap; gap: 0.25rem 0.45rem; min-height: 1.75rem; margin: 0; padding: 0 }
li { display: flex; align-items: center; gap: 0.15rem; margin: 0; font-size: 0.8rem; font-weight: 700 }

.remark { margin: 0; font-size: 0.8rem }
.delivery .heap { display: flex; flex-wrap: wrap; align-items: center; gap: 0 0.6rem }
.stopped .remark { color: var(--alarm) }

@media (max-width: 40rem) {
  .counter { min-height: 17rem }
  .heaps { grid-template-columns: 1fr }
  h3 { flex-basis: 100%; margin: 0.2rem 0 0 }
}
