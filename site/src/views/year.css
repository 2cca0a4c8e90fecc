.year { grid-column: 1 / -1; display: grid; gap: 0.8rem; font-variant-numeric: tabular-nums }

hgroup { display: grid; gap: 0 }
hgroup p { display: flex; margin: 0; color: var(--muted-foreground); font-size: 0.8rem }
h2 { margin: 0; font: 700 1.55rem / 1.2 var(--font-heading) }

/* Each part has its room whatever it shows, so that nothing moves when the figures come. */
.summary { display: grid; grid-template-columns: repeat(auto-fit, minmax(min(21rem, 100%), 1fr)); gap: 0.8rem 2.5rem }

h3, dt { margin: 0; color: var(--muted-foreground); font: 400 0.78rem / 1.5 var(--font-sans) }
dl { display: grid; gap: 0.25rem; margin: 0 }
dd { margin: 0; font-weight: 700 }

.totals { grid-template-columns: 4fr 5fr 8fr }
.totals dd { font-size: 1.7rem; line-height: 2.6rem }

.weekdays { grid-template-columns: repeat(7, minmax(0, 1fr)); text-align: center }
.weekdays div { padding: 0.15rem 0; border-radius: 0.5rem; background: var(--paper) }

.worst { display: flex; justify-content: space-between; align-items: center; gap: 0.6rem; min-height: 3rem; margin: 0; font-weight: 700 }
.worst button { flex: none }
