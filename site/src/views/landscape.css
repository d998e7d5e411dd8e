#landscape { gap: 0.6rem }
.verdict { display: flex; flex-wrap: wrap; align-items: center; gap: 0.25rem 0.5rem; font-size: 1.05rem }
.verdict :global(.input) { width: 7rem }
.gain { color: var(--kept) }

.upper { height: 12rem }
.lower { height: 9.5rem; margin-top: 2.2rem }
h3 { position: absolute; z-index: 1; left: 0; padding: 0 0.3rem; font-size: 0.8rem; font-family: inherit }
.upper h3 { top: 0.3rem }
.lower h3 { bottom: calc(100% + 0.25rem) }
.axis { position: relative; height: 1.3rem }
.axis span { position: absolute; bottom: 0; translate: -50%; color: var(--muted-foreground); font-size: 0.74rem; white-space: nowrap }

.trap, .key { background: color-mix(in srgb, var(--trap) 15%, transparent) }
.trap { position: absolute; inset-block: 0 }
.key { padding: 0 0.2rem; color: var(--foreground) }
.cutoff { position: absolute; inset-block: 0; border-left: 1px dashed var(--trap) }
.cutoff span { position: absolute; z-index: 1; left: 0; max-width: 11rem; overflow: hidden; text-overflow: ellipsis; padding: 0 0.35rem; border-radius: 3px; background: var(--trap); color: var(--card); font-size: 0.72rem; line-height: 17px; white-space: nowrap }

/* The verdict keeps to a line of its own, so that the curves don't jump as it changes. */
@container (width < 44rem) {
  #verdict { flex-basis: 100% }
  .axis span:nth-child(even) { display: none }
}
