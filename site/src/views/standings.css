.standings { grid-column: 1 / -1 }

header { display: flex; flex-wrap: wrap; align-items: start; justify-content: space-between; gap: 0.8rem 2rem; margin-bottom: 0.8rem }
hgroup { flex: 0 1 34rem }
hgroup p { margin: 0; color: var(--muted-foreground); font-size: 0.8rem }
.title { display: flex; flex-wrap: wrap; align-items: center; gap: 0 0.8rem }
h2 { margin: 0; font: 700 1.55rem / 1.2 var(--font-heading) }
.unreadable { margin: 0 0 0.8rem; color: var(--alarm) }
.standings :global(.wrap) { min-width: 7rem; overflow-wrap: anywhere }

.place { display: inline-grid; place-content: center; width: 1.7rem; height: 1.7rem; font-weight: 700 }
.first { border-radius: 50%; background: var(--yellow); box-shadow: inset 0 0 0 2px #0002; color: #1d1a14 }

.miniature { display: inline-flex; gap: 2px; vertical-align: middle }

.slot {
  display: grid;
  width: 2.1rem;
  padding: 0.15rem 0;
  border-radius: 4px;
  background: var(--ink);
  color: #1d1a14;
  line-height: 1.1;
  text-align: center;
  white-space: nowrap;
}

.slot small { color: inherit; font-size: 0.62rem; word-spacing: -0.15em }
.slot.money-note_2 { margin-left: 0.4rem }
.unused { background: var(--paper); color: var(--muted-foreground) }

/* It has its room whatever it shows, so that the table stays put during a drag. */
.lead { display: inline-block; min-width: 11.5rem }
.lead span { white-space: nowrap }

.buttons { display: inline-flex; align-items: center; gap: 0.3rem }
.load { width: 4.6rem; white-space: nowrap }

@media (max-width: 72rem) {
  .miniature { display: inline-grid; grid-template-columns: repeat(5, auto) }
  .slot.money-note_2 { margin-left: 0 }
}

/* A tablet is too narrow for the miniatures, and too wide for the table to become cards. */
@media (40rem < width < 60rem) {
  .standings :global(tr > :nth-child(3)) { display: none }
}

/* On Year there's one more column, so the others give up some room. */
.by-year .miniature { display: inline-grid; grid-template-columns: repeat(5, auto) }
.by-year .slot.money-note_2 { margin-left: 0 }
.by-year :global(thead *) { white-space: normal }

@media (48rem <= width < 80rem) {
  .by-year :global(:is(td, th)) { padding-inline: 0.3rem }
  .by-year :global(tr > :nth-child(8)) { padding-left: 1.2rem }
  .lead { display: inline-grid; align-content: center; min-width: 6rem; height: 3.6em; line-height: 1.2; vertical-align: middle }
}

@media (40rem < width < 66rem) {
  .by-year :global(tr > :nth-child(3)) { display: none }
}
