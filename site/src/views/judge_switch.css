.judge { grid-column: 1 / -1; display: flex; flex-wrap: wrap; align-items: center; gap: 0.3rem 0.5rem; padding-inline: 0.75rem }
label { align-items: center; margin: 0; padding: 0.45rem 0.8rem; border-radius: 0.5rem; background: var(--sheet); font-weight: 700; cursor: pointer }
label:has(:checked) { box-shadow: inset 0 0 0 2px }
small { color: var(--muted-foreground) }
