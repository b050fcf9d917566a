.slip {
  display: grid;
  grid-template-columns: 5fr 7fr 9fr;
  gap: 0.5rem 0.75rem;
  padding: 0.75rem 1rem 0.9rem;
  background: var(--slip);
  box-shadow: var(--slip-shadow);
}

label { gap: 0; min-width: 0; color: var(--faded); font: italic 0.85rem var(--font-sans) }

input, textarea {
  width: 100%;
  height: auto;
  min-height: 0;
  padding: 0.2rem 0;
  border: 0;
  border-bottom: 1px dashed var(--faded);
  border-radius: 0;
  background: none;
  box-shadow: none;
  color: var(--ink);
  font: 0.95rem var(--typewriter);
}

input:focus, textarea:focus {
  outline: 0;
  border-bottom: 1px solid var(--red);
  box-shadow: 0 1px var(--red);
}

/* The button shares a row with the line's label, so nothing moves as it comes and goes. */
.use-direction { grid-area: 2 / 2 / 3 / -1; place-self: start end; font-size: 0.85rem }

.wording { grid-area: 2 / 1 / 3 / -1 }
textarea { max-height: 8rem; font-size: 1.1rem; font-weight: bold; resize: none }

@media (width < 75rem) {
  input { font-size: 0.85rem }
  textarea { font-size: 1rem }
}
