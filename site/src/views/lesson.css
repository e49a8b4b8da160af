.lesson { display: grid; grid-template-columns: minmax(0, 1fr); gap: .4rem; padding: .45rem .6rem; border-radius: 10px; background: var(--inset); line-height: 1.25 }

ul { display: grid; grid-template-columns: repeat(3, 1fr); margin: 0; padding: 0 0 .4rem; border-bottom: 1px solid var(--rule) }
li { display: flex; align-items: center; gap: .25rem; margin: 0; --thumbnail: 1.4rem }
p { display: grid; flex: 1 }
small { font-size: .8rem; color: var(--muted-foreground) }

/* The arrow may come from another font, which would make the line taller. */
.figures { height: 1.25em; font-size: .82rem; white-space: nowrap }

.plans { display: grid; align-items: center }
.plans > * { grid-area: 1 / 1 }
.unseen { visibility: hidden }
.plan { display: flex; align-items: center; gap: .4rem; min-height: 2.2rem; --thumbnail: 2.1rem }

/* On a phone the badge goes under the caption, so that the tallest plan needs little room. */
@media (max-width: 28rem) {
  div.plan { display: grid; grid-template-columns: auto 1fr auto; row-gap: 0 }
  .plan > :global(.thumbnail) { grid-row: span 2 }
  .plan p { display: contents }
  .plan small { grid-column: span 2 }
}

/* Three pairs of figures fit across only if they go under their swatches. */
@media (max-width: 24rem) {
  li { display: grid; grid-template-columns: auto 1fr; row-gap: 0; --thumbnail: 1.1rem }
  li p { display: contents }
  .figures { grid-column: span 2 }
}
