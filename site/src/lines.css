header {
  display: flex;
  flex-wrap: wrap;
  align-items: center;
  justify-content: space-between;
  min-height: 2rem;
  border-bottom: 3px double var(--rule);
}

.counts { font-size: 0.9rem; font-style: italic }
.tools { gap: 0 0.25rem; padding-block: 0.25rem; border-bottom: 1px solid var(--rule) }

ul { margin: 0; padding: 0; outline: 0; list-style: none }

li {
  display: grid;
  grid-template-columns: minmax(0, 1fr) auto;
  gap: 0 0.25rem;
  align-items: center;
  margin: 0;
  border-bottom: 1px solid var(--rule);
  /* This saves painting hundreds of rows again at each keystroke. */
  contain: content;
}

li button { outline-offset: -2px }

h3 { grid-column: 1 / -1; margin: 0.7rem 0 0.1rem; font-size: 0.9rem; overflow-wrap: anywhere }

.entry {
  display: flex;
  gap: 0.6rem;
  align-items: baseline;
  min-width: 0;
  padding: 0.45rem 0.5rem;
}

.entry[aria-current="true"] { background: var(--slip); box-shadow: inset 3px 0 var(--red) }

.speaker, .words { overflow: hidden; text-overflow: ellipsis; white-space: nowrap }
.speaker { max-width: 30%; color: var(--red); font-size: 0.8rem }
.words { flex: 1; font: 0.88rem var(--typewriter) }

.result { color: var(--faded); font-size: 0.9rem; font-style: italic }
.queried { color: var(--blue) }
