#waterfall { grid-template-rows: auto 1fr; align-content: stretch }
ol { display: grid; grid-template-columns: fit-content(38%) minmax(0, 1fr) auto; grid-auto-rows: 1fr; column-gap: 0.75rem; margin: 0; padding: 0 }
li { display: grid; grid-column: 1 / -1; grid-template-columns: subgrid; align-items: center; min-height: 2.7rem; margin: 0; line-height: 1.2; overflow-wrap: anywhere }
small { display: block; color: var(--muted-foreground); font-size: 0.74rem }
.total { font-weight: 650 }
.gone { color: var(--muted-foreground) }
.amount { text-align: end; font-variant-numeric: tabular-nums; white-space: nowrap }

.track { position: relative; align-self: stretch }
.bar { position: absolute; top: calc(50% - 0.75rem); height: 1.5rem; min-width: 2px; border-radius: 2px }
.gone .bar { display: none }

/* A thread joins the end of each bar to the start of the next. */
.thread { position: absolute; top: 50%; height: 100%; border-left: 1px dotted var(--muted-foreground); margin-left: -0.5px }
li:last-child .thread { display: none }
