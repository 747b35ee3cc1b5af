.sweetener { display: flex; flex-wrap: wrap; align-items: center; gap: 0.3rem 0.6rem; width: 100% }
button { padding-inline: 0.6rem; border-color: var(--old-gold); background: var(--panel); font-size: 0.8rem }
button:enabled:hover { background: var(--seam) }
p { margin: 0; font-size: 0.8rem }
strong { color: var(--gold); font-size: 1rem; font-variant-numeric: tabular-nums }
#outcome { width: 100%; color: var(--muted-foreground) }
