figure { margin-inline: 0 }
figcaption { margin-top: .5rem; color: var(--muted-foreground); font-size: .875rem }
/* The padding keeps the zoom buttons off the last row. */
svg { display: block; box-sizing: content-box; max-width: 100%; height: auto; padding-bottom: 2rem }

.link { color: color-mix(in oklab, var(--muted-foreground) 55%, var(--card)) }
.link.down { color: var(--down) }
.link path { fill: none; stroke: currentColor; stroke-width: 1.4 }
.link polygon { fill: currentColor }

.box { text-decoration: none }
.box rect { fill: var(--muted); stroke: var(--border) }
.box text { fill: var(--foreground); font-size: 14px }
.box.down rect { fill: var(--down-wash); stroke: var(--down) }
.box.failed rect { fill: var(--down) }
.box.failed text { fill: var(--card); font-weight: 600 }

.example { pointer-events: none }
.example rect { fill: var(--card); stroke: var(--border) }
.example text { fill: var(--muted-foreground); font-size: 10px; text-anchor: middle }
