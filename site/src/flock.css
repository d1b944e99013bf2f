.bird {
  position: absolute;
  display: flex;
  flex-direction: column;
  align-items: center;
  justify-content: end;
  gap: clamp(3px, 1vh, 8px);
  padding: 0 0 0.4vh;
  border-radius: 1rem;
  background: none;
  color: var(--soft-ink);
  font-size: clamp(0.7rem, 1.8vh, 1rem);
  line-height: 1;
  cursor: grab;
  -webkit-tap-highlight-color: transparent;
}

.held { cursor: grabbing; }
.free { cursor: default; }

.free > * {
  opacity: 0;
  transition: opacity 1.5s;
}

.name {
  display: flex;
  align-items: center;
  gap: 0.5em;
}

kbd {
  display: grid;
  place-items: center;
  width: 1.9em;
  height: 1.9em;
  padding: 0;
  border: 1px solid #ffffff4d;
  border-radius: 0.4em;
  background: #0a0c26cc;
  color: var(--ink);
  font: 600 1em var(--font-sans);
}

.bird:hover kbd { border-color: var(--neon); }

.held kbd {
  background: var(--neon);
  box-shadow: 0 0 1em var(--neon);
  color: #1a0620;
}

.note { font: italic 1.15em var(--font-heading); }

.marks { display: grid; }

i {
  border-radius: 1px;
  background: #ffffff1f;
}

.lit { background: #a9e4ff; }

.loose .lit {
  background: #ffd37a;
  box-shadow: 0 0 8px 2px #ffd37a;
}

@media (hover: none) and (pointer: coarse) {
  kbd { display: none; }
}

/* A theme can't recolor the lake, so the marks and the rings that lie on it keep their own colors. */
@media (forced-colors: active) {
  .bird {
    forced-color-adjust: none;
    border-color: #ffffff80;
    outline-color: var(--ink);
  }

  .name { forced-color-adjust: auto; }
}
