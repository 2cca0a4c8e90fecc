fieldset { display: grid; grid-template-columns: auto 1fr; align-content: start; justify-items: start; gap: 0.2rem 0.3rem; margin: 0; padding: 0; border: 0 }
legend { margin: 0 0 0.2rem; padding: 0; font-size: 0.8rem; font-weight: 700 }
label { align-items: center; margin: 0; padding: 0.35rem 0.8rem; border-radius: 0.5rem; background: var(--paper); font-weight: 700; cursor: pointer }
label:has(:checked) { background: none; box-shadow: inset 0 0 0 2px }
small { grid-column: 1 / -1; color: var(--muted-foreground) }
