.slider { position: relative; margin: 1.3rem 0.5rem 0 3rem; cursor: ew-resize; touch-action: pan-y pinch-zoom; user-select: none; outline-offset: 4px }
.marker { position: absolute; top: 0; bottom: 1.3rem; border-left: 1px solid var(--foreground); pointer-events: none }
.marker span { position: absolute; bottom: 100%; padding: 0.05rem 0.45rem; border-radius: 4px; background: var(--foreground); color: var(--card); font-size: 0.78rem; font-weight: 600; white-space: nowrap }
.pointed { border-left: 1px dotted var(--muted-foreground) }
.pointed span { background: var(--card); color: var(--foreground); outline: 1px solid var(--muted-foreground) }
