.sweetener { display: flex; align-items: center; gap: 0.6rem; width: 100% }
p { margin: 0; font-size: 0.8rem }
strong { color: var(--gold); font-size: 1rem; font-variant-numeric: tabular-nums }
