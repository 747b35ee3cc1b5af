.beam { pointer-events: none; will-change: transform; animation: sweep linear forwards }
.beam.still { animation-play-state: paused; opacity: 0.5 }

@keyframes sweep { to { transform: rotate(11.25deg) } }

.beam::before {
  content: "";
  position: absolute;
  inset: 10.6%;
  border-radius: 50%;
  background: conic-gradient(transparent 290deg, #ffe7a812 335deg, #ffe7a84d);
}

line { stroke: #fff3d0; stroke-width: 2; opacity: 0.8 }
.spark { fill: white; stroke: var(--tone); stroke-width: 5; transition: translate 0.08s }
.glow { fill: var(--tone); stroke: none; opacity: 0.3 }
