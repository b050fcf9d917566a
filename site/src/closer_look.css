.closer-look {
  width: min(44rem, max(28rem, 115dvh - 19rem), 100vw - 1.5rem);
  max-width: none;
  background: var(--paper);
}

.contents { display: grid; gap: 0.9rem }
header { display: flex; align-items: center; justify-content: space-between }
h2 { font-size: 1.7rem }
h2 b { color: var(--red) }
