.dome {
  position: relative;
  aspect-ratio: 1;
  overflow: clip;
  container-type: inline-size;
  border-radius: 50%;
  box-shadow: 0 0 7rem #3a48a655;
  user-select: none;
  -webkit-user-select: none;
}

.dome :global(.layer) { position: absolute; inset: 0; width: 100%; height: 100%; border-radius: 50% }

/* Whatever moves has a layer to itself, so that the ceiling isn't painted again for each frame. */
.moving { pointer-events: none; will-change: transform }

#ceiling { cursor: crosshair; touch-action: none; outline-offset: -3px }
#ceiling.keeping { cursor: pointer }
#ceiling:not(:focus-visible) { outline: none }
#ceiling:focus-visible :global(.cursor) { visibility: visible }
.copies { transition: opacity 0.3s }
.copies.behind { opacity: 0.35 }
.vacated { fill: none; stroke: #fff3d0; stroke-width: 10; stroke-dasharray: 3.5 3; opacity: 0.55 }
.ink { fill: none; stroke: white; stroke-width: 2.5; stroke-linecap: round; stroke-linejoin: round; opacity: 0.7 }

.oculus {
  position: absolute;
  inset: 43%;
  display: grid;
  place-content: center;
  justify-items: center;
  gap: 0;
  width: 14%;
  height: 14%;
  min-height: 0;
  padding: 0;
  border: 0;
  border-radius: 50%;
  background: radial-gradient(#fffdf4 25%, var(--gold));
  box-shadow: 0 0 6cqw #ffe19a99;
  color: #33230a;
  font: italic max(0.75rem, 2.9cqw) / 1.1 var(--font-heading);
  transition: box-shadow 0.3s;
}

.oculus:enabled:hover { box-shadow: 0 0 8cqw 1cqw #ffe19acc }
.oculus :global(svg) { width: 4cqw; height: 4cqw; fill: currentColor }
