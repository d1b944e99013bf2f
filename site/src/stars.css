.star-chart {
  position: absolute;
  inset: 0 0 auto;
  box-sizing: content-box;
  font: 600 clamp(12px, 1.3vh, 16px) var(--font-sans);
  animation: come-out 3s;
  pointer-events: none;
  transition: opacity 2s;
  will-change: opacity;
}

.stars {
  display: block;
  width: 100%;
  height: 100%;
  overflow: visible;
}

text {
  fill: var(--ink);
  dominant-baseline: central;
  text-anchor: end;
}

.setting { opacity: 0; }

g { animation: come-out 3s; }

.staff { stroke: #ffffff24; }
.bar-line { stroke: #d3cdee99; }

.playhead {
  stroke: var(--neon);
  stroke-width: 2;
}

circle {
  transform-box: fill-box;
  transform-origin: center;
  transition: transform 0.7s;
}

.narrow-sky circle { scale: 2; }

.sounding {
  transform: scale(2.6);
  transition: none;
}

@keyframes come-out {
  from { opacity: 0; }
}
