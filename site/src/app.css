main {
  display: grid;
  grid-template-columns: 28rem minmax(0, 1fr);
  gap: 1.1rem;
  max-width: 88rem;
  margin: 0 auto;
  padding: 1.1rem 1.5rem 3rem;
}

header {
  grid-column: 1 / -1;
  display: grid;
  grid-template-columns: subgrid;
  align-items: center;
  row-gap: 0.3rem;
}

h1 { margin: 0; color: var(--calm); font-size: clamp(1.8rem, 4vw, 2.6rem); line-height: 1.1 }
header p { max-width: 42rem; margin: 0; color: var(--muted-foreground) }

@media (max-width: 66rem) {
  main { grid-template-columns: minmax(0, 1fr); padding-inline: 0.6rem }
}
