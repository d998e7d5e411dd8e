ol { display: grid; gap: 0.6rem; margin: 0; padding: 0 }
li { display: flex; flex-wrap: wrap; justify-content: space-between; align-items: baseline; gap: 0.1rem 0.5rem; margin: 0 }
progress { appearance: none; width: 100%; height: 0.55rem; border: 0; border-radius: 2px; background: var(--muted) }
progress::-webkit-progress-bar { height: 100%; background: var(--muted) }
progress::-webkit-progress-value { height: 100%; background: var(--tax); border-radius: 2px; transition: none }
progress::-moz-progress-bar { background: var(--tax) }
