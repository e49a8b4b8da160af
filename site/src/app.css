main {
  display: grid;
  grid-template-columns: minmax(0, 1fr) 26rem;
  gap: .75rem 1rem;
  max-width: 82rem;
  margin: 0 auto;
  padding: .75rem 1.25rem 2rem;
}

header { grid-column: 1 / -1; display: flex; flex-wrap: wrap; align-items: center; gap: 0 1rem }
h1 { font-size: 1.75rem }
.date { margin-inline-end: auto; font: italic 1.1rem var(--font-heading); color: var(--muted-foreground) }

.outside, .inside { display: flex; flex-direction: column; gap: .75rem }

/* In one column, the window stays right above the buttons that you trade with. */
@media (max-width: 56rem) {
  main { display: flex; flex-direction: column; max-width: 40rem; padding: .5rem .6rem 2rem }
  .outside, .inside { display: contents }
  header { order: -3; gap: 0 .5rem }
  h1 { flex-basis: 100%; font-size: 1.5rem }
  .window { order: -2 }

  /* The zoom buttons would cover the magpie in their usual corner. */
  .window :global(:has(> button)) { inset: .5rem auto auto .5rem }
  .inside > :global(*) { order: -1 }
  header :global(.standings) { order: 1; flex-basis: 100% }
}
