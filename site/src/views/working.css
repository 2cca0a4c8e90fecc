.working { display: inline-flex; align-items: center; gap: 0.4rem; color: var(--muted-foreground) }
.spinner { flex: none; width: 1em; height: 1em }
