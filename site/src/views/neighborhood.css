.neighborhood { flex: 1; display: flex; flex-wrap: wrap; gap: .75rem }

article { flex: 1 1 10.5rem; display: grid; align-content: start; gap: .3rem; padding: .6rem .75rem; transition: border-color .4s }
.worried { border-color: var(--bad) }
.who { display: flex; align-items: center; gap: .6rem; --thumbnail: 2.9rem }
q { font: italic 1rem / 1.25 var(--font-heading) }

.hearts { display: flex; gap: .1rem; color: #d1604d }
.full :global(svg) { fill: currentColor }

.missing { display: flex; align-items: center; gap: .25rem; font-size: .82rem; color: var(--bad); --thumbnail: 1.4rem }
