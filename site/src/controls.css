.controls { grid-area: controls; display: grid; align-content: start; gap: 0.9rem }
fieldset { display: flex; flex-flow: row wrap; gap: 0.35rem; min-width: 0; margin: 0; padding: 0; border: 0 }
legend { margin-bottom: 0.3rem; padding: 0; font: italic 1rem var(--font-heading) }
.segmented { display: flex; width: 100% }
button { flex: auto; padding-inline: 0.6rem; font-size: 0.8rem }
.segmented button { padding-inline: 0.2rem }
fieldset > button, .segmented { background: var(--panel); border-color: var(--edge) }
button:enabled:hover { background: var(--edge) }
button[aria-pressed=true] { background: var(--edge); color: var(--gold) }
label { display: grid; grid-template-columns: 3rem 1fr 1.6rem; align-items: center; width: 100%; font-size: 0.8rem }
label input { width: 100%; min-width: 0; accent-color: var(--gold) }
label span { text-align: end; font-variant-numeric: tabular-nums }
