main {
  display: grid;
  grid-template-columns: minmax(0, 1fr) 26rem;
  gap: .75rem 1rem;
  max-width: 82rem;
  margin: 0 auto;
  padding: .75rem 1.25rem 2rem;
}

header { grid-column: 1 / -1; display: flex; flex-wrap: wrap; align-items: center; gap: 0 1rem }
h1 { font-size: 1.75rem }
.date { margin-inline-end: auto; font: italic 1.1rem var(--font-heading); color: var(--muted-foreground) }

.outside, .inside { display: flex; flex-direction: column; gap: .75rem }
