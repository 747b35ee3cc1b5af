p { margin: 0; font-size: 0.8rem }
svg { width: 100%; cursor: default; user-select: none }
text { font-size: 11px; text-anchor: middle; dominant-baseline: central; fill: var(--parchment) }
.axis { fill: var(--muted-foreground) }
.taken { fill: var(--tone); font: italic 12px var(--font-heading) }
rect { fill: color-mix(in oklab, #b8323f var(--harshness), #15265e); stroke: var(--night); stroke-width: 1.5 }
.best rect { fill: var(--tone) }
.square.pointed rect { fill: white }
.best text, .square.pointed text { fill: var(--night); font-weight: 700 }
