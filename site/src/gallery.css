text { fill: var(--tone); font: 600 15px var(--font-heading); letter-spacing: 2px; text-anchor: middle }
.niche { fill: #0c0b1c; stroke: var(--old-gold) }
.halo { fill: var(--gold); opacity: 0 }
.robe { fill: var(--tone) }
.book { fill: #1d1826; opacity: 0.7 }
.head { fill: #f3d9bd }
g:nth-child(2n) > .singer .head { fill: #c8966c }
g:nth-child(3) > .singer .head { fill: #a9744f }
.eyes { fill: none; stroke: #2a1720; stroke-linecap: round }
.mouth { fill: #2a1720; transform-box: fill-box; transform-origin: center; scale: 1 0.2 }
