fieldset {
  display: flex;
  flex-flow: row wrap;
  gap: 0.35rem;
  margin: 0 0 1rem;
  padding: 0;
  border: 0;
}

legend {
  margin-bottom: 0.35rem;
  padding: 0;
  font: italic 1.1rem var(--font-heading);
}

legend span {
  margin-inline-start: 0.25rem;
  color: var(--soft-ink);
  font: 0.9rem var(--font-sans);
  font-variant-numeric: tabular-nums;
}

.tempo { align-items: center; }

.tempo input {
  flex: 1;
  min-width: 0;
  height: 2.5rem;
}

small {
  width: 100%;
  color: var(--soft-ink);
}

.choice,
.command {
  border: 1px solid #ffffff30;
  background: none;
  color: var(--ink);
}

:is(.choice, .command):enabled:hover { border-color: var(--neon); }

.command { width: 100%; }
.command + .command { margin-top: 0.75rem; }

.choice {
  flex: auto;
  padding-inline: 0.5rem;
}

.choice[aria-pressed="true"] {
  border-color: var(--neon);
  background: var(--neon);
  color: #1a0620;
}

/* Quick taps mustn't zoom the page. */
.tempo button {
  flex: none;
  width: 3.5rem;
  touch-action: manipulation;
}

@media (forced-colors: active) {
  .choice[aria-pressed="true"] {
    border-color: Highlight;
    background: Highlight;
    color: HighlightText;
  }
}
