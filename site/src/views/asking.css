.price, .excuse { font-size: .82rem }
.price, small { color: var(--muted-foreground) }

ul, li { margin: 0; padding: 0; list-style: none }

.pieces { display: grid; gap: .25rem }
.pieces button { width: 100%; height: auto; min-height: 2.75rem; justify-content: start; gap: .35rem; padding: .2rem .4rem; text-align: start; white-space: normal }
.pieces span { display: grid; line-height: 1.2 }
small { font-size: .75rem; font-weight: 400 }

.payment { display: grid; grid-template-columns: repeat(auto-fill, minmax(9.5rem, 1fr)); gap: .25rem .5rem }
.payment li { display: flex; align-items: center; gap: .35rem }
.row button { flex: 1; height: 2.75rem }
