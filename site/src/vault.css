.cornice { fill: #1d1826; stroke: var(--old-gold); stroke-width: 2 }
.drum { fill: #272033; stroke: var(--old-gold) }
.sky { stroke: var(--old-gold) }
.ring { fill: none; stroke: #aebcff; opacity: 0.15 }
.ring.home { stroke-width: 2; opacity: 0.3 }
.rib { stroke: var(--gold); stroke-width: 1.5; opacity: 0.17 }
.rib.first { stroke-width: 2.5; opacity: 0.6 }
.stud { fill: var(--old-gold) }
.star { fill: var(--gold); opacity: 0.25 }
.sunburst { fill: none; stroke: var(--gold); stroke-width: 12; stroke-dasharray: 0.5 1.5; opacity: 0.6 }
text { fill: #c2caf2; font: italic 17px var(--font-heading); text-anchor: end }
