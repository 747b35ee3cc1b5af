.controls { grid-area: controls; display: grid; align-content: start; gap: 0.9rem }
fieldset { display: flex; flex-flow: row wrap; gap: 0.35rem; min-width: 0; margin: 0; padding: 0; border: 0 }
legend { margin-bottom: 0.3rem; padding: 0; font: italic 1rem var(--font-heading) }
.segmented { display: flex; width: 100% }
button { flex: auto; padding-inline: 0.6rem; font-size: 0.8rem }
.segmented button { padding-inline: 0.2rem }
fieldset > button, .segmented { background: var(--panel); border-color: var(--seam) }
button:enabled:hover { background: var(--seam) }
button[aria-pressed=true] { background: var(--seam); color: var(--gold) }
label { display: flex; align-items: center; gap: 0.5rem; width: 100%; font-size: 0.8rem }
label input { width: calc(100% - 5.5rem); height: 1.5rem; min-height: 0; margin-inline-start: auto; accent-color: var(--gold) }
label span { width: 1.5rem; text-align: end; font-variant-numeric: tabular-nums }
