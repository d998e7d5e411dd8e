.plot { position: relative }
.plot > svg { position: absolute; inset: 0; width: 100%; height: 100% }
.above { color: var(--kept) }
.below { color: var(--trap) }
polyline { fill: none; stroke: currentColor; stroke-width: 2.25px; stroke-linejoin: round; vector-effect: non-scaling-stroke }
polygon { fill: currentColor; opacity: 0.1 }
.below polygon { opacity: 0.4 }

.rule { position: absolute; inset-inline: 0; border-top: 1px solid var(--border) }
.rule.zero { border-color: var(--muted-foreground) }
.rule span { position: absolute; right: calc(100% + 0.4rem); translate: 0 -50%; color: var(--muted-foreground); font-size: 0.74rem; white-space: nowrap }

.dot { position: absolute; z-index: 1; width: 0.85rem; height: 0.85rem; translate: -50% -50%; border: 2px solid var(--card); border-radius: 50%; background: var(--kept) }
.dot.losing { background: var(--trap) }
