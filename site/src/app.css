.page { max-width: 86rem; margin-inline: auto; padding: 1.25rem clamp(0.75rem, 2.5vw, 2rem) 3rem }
.masthead { display: flex; flex-wrap: wrap; gap: 0.75rem 1.5rem; align-items: center; justify-content: space-between; margin-bottom: 1rem }
h1 { font-size: 1.9rem }
main { container: main / inline-size; display: grid; grid-template-columns: minmax(0, 1fr); gap: 1rem; align-content: start }
.results { display: grid; grid-template-columns: minmax(0, 1fr); gap: 1rem }
.details { display: flex; flex-wrap: wrap; gap: 1rem }
.details > :global(.card) { flex: 1 1 20rem; min-width: 0 }

@container (width >= 60rem) {
  .results { grid-template-columns: minmax(0, 7fr) minmax(0, 5.4fr) }
}

/* The rules cover the lower half of a narrow window, and stand beside the figures in a wide one. */
.page.editing { padding-bottom: 55dvh }
.page :global(#editor) { position: fixed; z-index: 5; inset: 48dvh 0 0; border-radius: 0; box-shadow: 0 0 1.5rem #0003 }

@media (width >= 56rem) {
  .page.editing { max-width: 109rem; padding-right: 24.5rem; padding-bottom: 3rem }
  .page :global(#editor) { inset: 0 0 0 auto; width: 23rem; box-shadow: none }
}
