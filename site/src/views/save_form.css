form { flex: 0 1 24rem; display: grid; grid-template-columns: minmax(0, 1fr) auto; gap: 0.3rem 0.5rem }
.outlook { grid-column: 1 / -1; color: var(--muted-foreground); overflow-wrap: anywhere }
