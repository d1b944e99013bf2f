.stars {
  position: absolute;
  top: max(10.5%, 3rem);
  left: 8%;
  width: 84%;
  height: 15%;
  overflow: visible;
  pointer-events: none;
  transition: opacity 2s;
  will-change: opacity;
}

.narrow-sky {
  top: max(7%, 3.2rem);
  height: 10%;
}

.setting { opacity: 0; }

g { animation: come-out 3s; }

.staff { stroke: #ffffff12; }
.playhead { stroke: #ffffff38; }

circle {
  transform-box: fill-box;
  transform-origin: center;
  transition: transform 0.7s;
}

.narrow-sky circle { scale: 2; }

.sounding {
  transform: scale(2.6);
  transition: none;
}

@keyframes come-out {
  from { opacity: 0; }
}
