#editor { padding: 0 1rem 1rem; overflow-y: auto; outline: none; scroll-padding-top: 4rem }
header { position: sticky; z-index: 1; top: 0; padding-block: 0.6rem; border-bottom: 1px solid var(--border); background: var(--card) }
section { display: grid; grid-template-columns: minmax(0, 1fr); gap: 0.5rem }
h3 { font-size: 1.1rem }
.add { justify-self: start; color: var(--primary-text) }
