.line { transition: rotate 0.7s ease-in-out, opacity 0.5s }
path { fill: none; stroke: var(--tone); stroke-linecap: round }
.thread { stroke-width: 1.5; opacity: 0.6 }
.notes { stroke-width: 3.5 }
.choir-0 .thread { stroke-width: 4; opacity: 1 }
.choir-0 .notes { stroke-width: 10 }
.line.choir-0 { filter: drop-shadow(0 0 7px #ffc94d99) }
.entrance circle { fill: var(--tone) }
.entrance text { fill: var(--night); font: 700 12px var(--font-heading); text-anchor: middle }

.line.waiting, .line.absent:not(.choir-0) { opacity: 0 }
.line.next { opacity: 0.55 }
.next .thread { stroke-dasharray: 1 7; stroke-width: 2.5; opacity: 1 }
.next .notes { opacity: 0 }
.joined:not(.choir-0) .notes { animation: flare 3s ease-out }

@keyframes flare { from { stroke: white; stroke-width: 11 } }

.kept { fill: white; stroke: var(--night); stroke-width: 5; stroke-linejoin: round; paint-order: stroke }

.marked > path { stroke-width: 7 }
.marked.choir-0 > path { stroke: white; stroke-width: 17 }
.clash circle { fill: #e23a4b; stroke: var(--night); stroke-width: 2 }
.clash text { fill: white; font-size: 15px; font-weight: 700; text-anchor: middle }
