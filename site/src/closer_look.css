.closer-look { width: min(58rem, 100vw - 1.5rem); max-width: none; background: var(--paper) }
.contents { display: grid; grid-template-columns: 5fr 3fr; gap: 1rem 1.5rem; align-items: start }
header { display: flex; grid-column: 1 / -1; align-items: center; justify-content: space-between }
h2 { font-size: 1.7rem }
h2 b { color: var(--red) }
.account { display: grid; gap: 1rem }

@media (width < 48rem) {
  .contents { grid-template-columns: 100% }
}
