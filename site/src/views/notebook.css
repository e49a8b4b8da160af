.notebook {
  grid-column: 1 / -1;
  display: grid;
  grid-template-columns: repeat(auto-fit, minmax(min(30rem, 100%), 1fr));
  gap: 1.5rem 2.5rem;
}

.page { display: flex; flex-direction: column; gap: .6rem; min-width: 0 }
h2 { font-size: 1.35rem }
h3 { font-size: 1.05rem }

.tastes, .habits { display: grid; grid-template-columns: repeat(auto-fit, minmax(14rem, 1fr)); gap: .5rem 1.5rem }

ul { margin: 0; padding: 0 }
li { display: grid; grid-template-columns: auto 3.3rem 1fr 2rem; align-items: center; gap: .4rem; margin: 0 0 .3rem; --thumbnail: 1.4rem }

.bar { width: 100%; height: .85rem; border-radius: 3px; background: var(--inset) }
.bar rect { fill: #b3a990; transition: width .6s }
.bar .prized { fill: #2b8c92 }
.bar path { stroke: currentColor; vector-effect: non-scaling-stroke }

/* A table takes the page's width, and its cells wrap, so that it never scrolls sideways. */
.page :global(table) { width: 100%; min-width: 0 }
.page :global(.ledger :is(th, td):nth-child(2)) { padding-inline-start: .5rem }
.page :global(.ledger th:nth-child(3)) { width: 25% }

@media (max-width: 26rem) {
  .notebook { padding-inline: .6rem }
  .page :global(table) { font-size: .85rem }
  .page :global(:is(th, td):not(:last-child)) { padding-inline-end: .25rem }
}

@media (width < 22.5rem) {
  .page :global(.name .thumbnail) { display: none }
}
