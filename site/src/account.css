.field-notes {
  display: grid;
  grid-template-columns: auto 1fr;
  gap: 0.4rem 1rem;
  margin: 0;
  font-size: 1rem;
}

dt { color: var(--faded); font-style: italic }
dt, dd { margin: 0 }
button { justify-self: start; border: 1px solid var(--red); background: none; color: var(--red) }
button:hover { background: var(--red); color: var(--slip) }
