fieldset {
  display: flex;
  flex-flow: row wrap;
  gap: 0.35rem;
  margin: 0 0 0.4rem;
  padding: 0;
  border: 0;
}

legend {
  margin-bottom: 0.4rem;
  font: italic 1.1rem var(--font-heading);
}

small {
  width: 100%;
  color: var(--soft-ink);
}

button {
  border-color: #ffffff30;
  background: none;
  color: var(--ink);
}

button:enabled:hover { border-color: var(--neon); }

.choice {
  flex: auto;
  padding-inline: 0.5rem;
}

.choice[aria-pressed="true"] {
  border-color: var(--neon);
  background: var(--neon);
  color: #1a0620;
}
