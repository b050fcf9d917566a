.field-notes { display: grid; grid-template-columns: auto 1fr; gap: 0.4rem 1rem; margin: 0; font-size: 1rem }
dt { color: var(--faded); font-style: italic }
dt, dd { margin: 0 }
button { justify-self: start }
