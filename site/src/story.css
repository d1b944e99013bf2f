.invitation,
.no-sound,
.morning,
.caption {
  position: absolute;
  inset-inline: 0.75rem;
  margin: 0 auto;
  text-align: center;
  text-wrap: balance;
}

h2 {
  margin: 0 0 0.3em;
  font: 400 clamp(1.3rem, 4.8vmin, 3rem) / 1.2 var(--font-heading);
  letter-spacing: 0;
}

p {
  color: var(--soft-ink);
  font-size: clamp(0.85rem, 2.1vmin, 1.25rem);
}

.invitation {
  top: max(16%, 3.5rem);
  animation: appear 1.2s;
  pointer-events: none;
}

.no-sound {
  top: max(26%, 5.5rem);
  width: fit-content;
  padding: 0.2em 0.8em;
  border-radius: 0.6rem;
  background: #1d1a4ad9;
}

/* The bank is higher on an upright phone. */
@media (max-aspect-ratio: 9 / 10) {
  .no-sound { top: 21%; }
}

.caption {
  bottom: clamp(0.2rem, 1.6vh, 1.2rem);
  color: var(--ink);
  font: italic clamp(0.85rem, 2.3vmin, 1.35rem) / 1.15 var(--font-heading);
  pointer-events: none;
}

.morning {
  top: 67%;
  width: fit-content;
  padding: clamp(0.7rem, 2.6vh, 2rem) clamp(1rem, 4vw, 2.75rem);
  border: 1px solid #ffffff26;
  border-radius: 1.1rem;
  background: #1d1a4ad9;
  translate: 0 -50%;
  animation: appear 2s;
}

.morning h2 { font-size: clamp(1.3rem, 3.8vmin, 2.4rem); }

.morning .row {
  justify-content: center;
  margin-top: 2vh;
}

.morning button { flex: auto; }
.morning button:not(.primary) { background: #ffffff1f; }

.for-touch { display: none; }

@media (hover: none) and (pointer: coarse) {
  .for-keys { display: none; }
  .for-touch { display: block; }
}

@keyframes appear {
  from { opacity: 0; }
}
