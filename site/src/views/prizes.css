ul, li { margin: 0; padding: 0 }
.tails { fill: var(--tint-dark) }
.frill { fill: var(--tint) }
.boss { fill: var(--tint-light); stroke: #fff; stroke-width: .8 }
.lost svg { filter: grayscale(1); opacity: .3 }

.standings { display: flex; flex-wrap: wrap; gap: 0 .8rem; font-size: .85rem; --thumbnail: 1.5rem }
.standings li { display: flex; align-items: center; gap: .1rem }

.awards { display: grid; grid-template-columns: repeat(3, 1fr); gap: .5rem; margin-bottom: .75rem; text-align: center; --thumbnail: 5.5rem }
.awards li { display: grid; grid-template-rows: auto 1fr auto; justify-items: center; line-height: 1.25 }
