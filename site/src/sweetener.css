.sweetener { display: flex; flex-wrap: wrap; align-items: center; gap: 0.3rem 0.6rem; width: 100% }
button { padding-inline: 0.6rem; background: var(--panel); font-size: 0.8rem }
button:enabled:hover { background: var(--seam) }
p { margin: 0; font-size: 0.8rem }
strong { color: var(--gold); font-size: 1rem; font-variant-numeric: tabular-nums }

/* A line is held open, so that an answer doesn't move the controls below from under the pointer. */
#outcome { width: 100%; min-height: 1lh; color: var(--muted-foreground); font-size: 0.8rem }
