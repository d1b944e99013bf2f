@import "stet/look";

@palette { color: #ff5fb0; gray: cool }

:root {
  --neon: #ff5fb0;
  --ink: #fdeef7;
  --soft-ink: #d3cdee;
  --font-heading: "Iowan Old Style", "Palatino Linotype", Palatino, Georgia, "Liberation Serif", serif;
  background: #05061a;
}

main {
  position: fixed;
  inset: 0;
  overflow: hidden;
  color: var(--ink);
  user-select: none;
  -webkit-user-select: none;

  /* If the browser took one finger to scroll or zoom, it would take them all. */
  touch-action: none;
}

canvas {
  position: absolute;
  width: 100%;
  height: 100%;
}

main > header {
  position: absolute;
  inset: 0 0 auto;
  display: flex;
  align-items: center;
  gap: 0.25rem;
  padding: clamp(0.4rem, 2vh, 1.25rem) clamp(0.9rem, 3vw, 2.5rem);
}

h1 {
  margin: 0 auto 0 0;
  font: italic 400 clamp(min(1.25rem, 5.3vw), 3.8vmin, 2.2rem) / 1.2 var(--font-heading);
  letter-spacing: 0;
  text-shadow: 0 0 0.15em var(--neon), 0 0 0.7em var(--neon);
}

h1 span {
  color: var(--soft-ink);
  text-shadow: none;
}

main > header .ghost { color: var(--ink); }
main > header .ghost:is(:hover, [aria-expanded="true"]) { background: #ffffff1f; }

.choices {
  --popover-width: 21.5rem;
  --popover: #17163a;
  color: var(--ink);
}

/* A theme can't recolor the sky, so the buttons on it need a face, with the focus ring inside it. */
@media (forced-colors: active) {
  main > header .ghost,
  main > header .ghost:is(:hover, [aria-expanded="true"]) {
    background: ButtonFace;
    outline-offset: -5px;
  }
}
