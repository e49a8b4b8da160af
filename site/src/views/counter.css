.counter { display: flex; flex-direction: column; gap: .65rem; min-height: 23.5rem }

.story { flex: 1 }
.story h2 { font-size: 1.5rem; line-height: 1.15; margin-bottom: .35rem }
.story p { font-family: var(--font-heading); font-size: 1.06rem; line-height: 1.35 }

.pantry { display: grid; grid-template-columns: 1fr 1fr; gap: .5rem }
.jar { display: flex; min-width: 0 }
.jar button { height: 3.1rem }
.jar .add { flex: 1; min-width: 0; justify-content: start; gap: .35rem; padding: 0 .4rem; border-radius: 10px 0 0 10px; text-align: start }
.jar .add:disabled { opacity: .75; background: var(--inset) }
.jar .icon { width: 2rem; min-width: 0; border-radius: 0 10px 10px 0; border-inline-start: 0 }
.jar span { display: grid; line-height: 1.15; white-space: normal }
.jar small { font-size: .75rem; font-weight: 400; color: var(--muted-foreground) }

.buttons { display: flex; gap: .5rem }
.buttons button { flex-shrink: 1; height: 2.75rem; min-width: 0; line-height: 1.1; white-space: normal }

/* Its label changes with the saucer, and so has no say in its width. */
.buttons .primary { flex: 1; min-width: 45%; padding-inline: .4rem; font-size: 1rem }

@media (max-width: 26rem) {
  .counter { padding-inline: .6rem; --thumbnail: 1.25rem }
  .jar .add { font-size: .875rem }
}

@media (width < 22.5rem) {
  .jar .thumbnail { display: none }
}
