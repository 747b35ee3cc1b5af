text { fill: var(--tone); font: 600 15px var(--font-heading); letter-spacing: 2px; text-anchor: middle }
.niche { fill: #0c0b1c; stroke: var(--old-gold) }
.halo { fill: var(--gold); opacity: 0 }
.robe { fill: var(--tone) }
.book { fill: #1d1826; opacity: 0.7 }
.head { fill: #f3d9bd }
g:nth-child(2n) > .singer .head { fill: #c8966c }
g:nth-child(3) > .singer .head { fill: #a9744f }
.eyes { fill: none; stroke: #2a1720; stroke-linecap: round }
.mouth { fill: #2a1720; transform-box: fill-box; transform-origin: center; scale: 1 0.2 }

.niche, .halo, .figure { transition: fill 0.6s, opacity 0.6s }
.mouth { transition: scale 0.08s }
.next .figure { opacity: 0.5 }
.waiting .figure { opacity: 0.22 }
.absent .figure { opacity: 0.08 }
.joined .niche { fill: color-mix(in oklab, var(--tone) 16%, #0c0b1c) }
.singer[data-syllable] .niche { fill: color-mix(in oklab, var(--tone) 42%, #0c0b1c) }
.singer[data-syllable] .halo { opacity: 0.75 }
[data-syllable=al] .mouth, [data-syllable=ia] .mouth { scale: 1.2 1.1 }
[data-syllable=le] .mouth { scale: 1.5 0.7 }
[data-syllable=lu] .mouth { scale: 0.9 0.7 }
