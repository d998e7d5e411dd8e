h3 { font-size: 0.9rem; font-family: inherit }
ul { display: grid; gap: 0.5rem; margin: 0; padding: 0; list-style: none }
li { margin: 0; overflow-wrap: anywhere }
#trap-list li { padding: 0.5rem 0.75rem; border-radius: var(--radius); background: color-mix(in srgb, var(--trap) 9%, transparent) }
#cutoff-list li { padding-left: 0.7rem; border-left: 1px dashed var(--trap) }
.link { font: inherit; font-weight: 600 }
