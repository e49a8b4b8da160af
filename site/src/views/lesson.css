.lesson { display: grid; gap: .4rem; padding: .45rem .6rem; border-radius: 10px; background: var(--inset); line-height: 1.25 }

ul { display: grid; grid-template-columns: repeat(3, 1fr); margin: 0; padding: 0 0 .4rem; border-bottom: 1px solid var(--rule) }
li { display: flex; align-items: center; gap: .25rem; margin: 0; --thumbnail: 1.4rem }
p { display: grid; flex: 1 }
small { font-size: .8rem; color: var(--muted-foreground) }
.figures { font-size: .82rem; white-space: nowrap }

.plan { display: flex; align-items: center; gap: .4rem; min-height: 2.2rem; --thumbnail: 2.1rem }
