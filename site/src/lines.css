header {
  display: flex;
  flex-wrap: wrap;
  align-items: center;
  justify-content: space-between;
  min-height: 2rem;
  border-bottom: 3px double var(--rule);
}

ul { margin: 0; padding: 0; outline: 0; list-style: none }

li {
  display: flex;
  gap: 0.25rem;
  align-items: center;
  margin: 0;
  border-bottom: 1px solid var(--rule);
}

.entry {
  display: flex;
  flex: 1;
  gap: 1rem;
  align-items: baseline;
  min-width: 0;
  padding: 0.45rem 0.5rem;
}

.entry[aria-current="true"] { background: var(--slip); box-shadow: inset 3px 0 var(--red) }

.words {
  flex: 1;
  overflow: hidden;
  font: 0.88rem var(--typewriter);
  text-overflow: ellipsis;
  white-space: nowrap;
}

.result { color: var(--faded); font-size: 0.9rem; font-style: italic }
.queried { color: var(--blue) }
