.verdict {
  display: grid;
  gap: 0.7rem;
  padding: 0.9rem 1rem 1rem;
  border-top: 3px solid var(--red);
  background: var(--slip);
  box-shadow: var(--slip-shadow);
  animation: arrive 0.4s;
}

.named h2 { font-size: 2rem; font-style: italic; line-height: 1.15 }
.open { border-color: var(--blue) }
.open .primary { background: var(--blue) }
.open .primary:hover { background: var(--ink) }
.open h2 { color: var(--blue); font-size: 1.25rem }

header {
  display: flex;
  flex-wrap: wrap;
  gap: 0.5rem;
  align-items: center;
  justify-content: space-between;
}

.next { border: 1px solid var(--red); background: none; color: var(--red) }
.next:hover { background: var(--red); color: var(--slip) }

.note {
  font: 0.88rem / 1.4 var(--typewriter);
  white-space: pre-wrap;
  overflow-wrap: anywhere;
  /* Her line may run from the right, though the rest of the note doesn't. */
  unicode-bidi: plaintext;
}

.no-query, .afterward { color: var(--blue); font-size: 0.9rem; font-style: italic }
