.stars {
  position: absolute;
  top: max(10.5%, 3rem);
  left: 8%;
  width: 84%;
  height: 15%;
  overflow: visible;
  pointer-events: none;
  transition: opacity 2s;
  will-change: opacity;
}

.narrow-sky {
  top: max(7%, 3.2rem);
  height: 10%;
}

.setting { opacity: 0; }

g { animation: come-out 3s; }

.staff { stroke: #ffffff12; }
.playhead { stroke: #ffffff38; }

circle {
  fill: #fff3dc;
  stroke: #ffffff1a;
  stroke-width: min(4px, 0.3vw);
  paint-order: stroke;
  transition: stroke 0.7s, stroke-width 0.7s;
}

.sounding {
  stroke: #ff7cc0cc;
  stroke-width: min(12px, 1.6vw);
  transition: none;
}

@keyframes come-out {
  from { opacity: 0; }
}
