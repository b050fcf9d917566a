.pasting {
  width: min(66rem, 100vw - 1.5rem);
  max-width: none;
  height: min(48rem, 100dvh - 1.5rem);
  max-height: none;
  background: var(--paper);
}

.contents {
  display: grid;
  grid-template: auto minmax(6rem, 1fr) auto / repeat(2, minmax(0, 1fr));
  gap: 0.9rem 1.5rem;
  height: 100%;
}

header, footer {
  display: flex;
  flex-wrap: wrap;
  grid-column: 1 / -1;
  gap: 0.6rem;
  align-items: center;
  justify-content: space-between;
  margin: 0;
}

h2 { font-size: 1.7rem }

textarea {
  height: 100%;
  min-height: 0;
  max-height: none;
  background: var(--slip);
  field-sizing: fixed;
  resize: none;
}

textarea, samp, .text { font: 0.88rem / 1.4 var(--typewriter); unicode-bidi: plaintext }

.preview { overflow-y: auto; overflow-wrap: anywhere; font-size: 0.95rem }
.found { padding-bottom: 0.3rem; border-bottom: 3px double var(--rule); font-style: italic }
.no-balloons { padding: 0.6rem 0.5rem; border-bottom: 1px solid var(--rule) }
.no-balloons b { color: var(--red) }
samp { display: block; margin-top: 0.4rem }

ol { margin: 0; padding: 0; list-style: none }

li {
  display: grid;
  grid-template-columns: 4rem minmax(0, 1fr);
  align-items: baseline;
  margin: 0;
  padding: 0.3rem 0.5rem;
  border-bottom: 1px solid var(--rule);
  color: var(--faded);
}

.kind, .cue { font-size: 0.85rem }
.kind { font-style: italic }
.text { white-space: pre-wrap }
.heading { color: var(--red) }
.taken { background: var(--slip); color: var(--ink) }
.taken .text { font-weight: bold }

@media (width < 40rem) {
  .contents { grid-template: auto minmax(4rem, 1fr) minmax(6rem, 2fr) auto / minmax(0, 1fr) }
}
