/* A veil of night stays behind the stars, so that they can be read by day. */
.star-chart {
  --veil: #0b0d3b8c;
  position: absolute;
  inset: 0 0 auto;
  box-sizing: content-box;
  background: linear-gradient(#0b0d3b30, var(--veil) 60%);
  font: 600 clamp(12px, 1.3vh, 16px) var(--font-sans);
  animation: come-out 3s;
  pointer-events: none;
  transition: opacity 2s;
  will-change: opacity;
}

.star-chart::after {
  content: "";
  position: absolute;
  inset: 100% 0 auto;
  z-index: -1;
  height: 4vh;
  background: linear-gradient(var(--veil), #0b0d3b30 45%, #0b0d3b00);
}

.stars {
  display: block;
  width: 100%;
  height: 100%;
  overflow: visible;
}

text {
  fill: var(--ink);
  dominant-baseline: central;
  text-anchor: end;
}

.setting { opacity: 0; }

g { animation: come-out 3s; }

.staff { stroke: #ffffff24; }
.bar-line { stroke: #d3cdee99; }

.playhead {
  stroke: var(--neon);
  stroke-width: 2;
}

circle {
  transform-box: fill-box;
  transform-origin: center;
  transition: transform 0.7s;
}

.narrow-sky circle { scale: 2; }

.sounding {
  transform: scale(2.6);
  transition: none;
}

@keyframes come-out {
  from { opacity: 0; }
}
