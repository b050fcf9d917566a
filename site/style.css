@import "stet/look";

@palette { color: #a23a22; gray: warm }

:root {
  --paper: #f7efdb;
  --slip: #fffdf5;
  --rule: #d3c4a1;
  --ink: #2a211a;
  --faded: #6b5c49;
  --red: #a23a22;
  /* Whatever the script leaves open is marked in an editor's blue pencil. */
  --blue: #275b86;
  --slip-shadow: 0 0 0 1px #5a40141f, 0 2px 6px #5a401426;
  --font-sans: "Iowan Old Style", "Palatino Linotype", Palatino, Georgia, "Liberation Serif", serif;
  --font-heading: var(--font-sans);
  --typewriter: "Courier Prime", "Courier New", "Liberation Mono", monospace;
  --font-size: 1.0625rem;
  --radius: 3px;
}

html, body, .guide { background: var(--paper); color: var(--ink) }
h1, h2, p { margin: 0 }

/* The guide lies open, with the key on one page and its plate on the other. */
.guide {
  display: grid;
  grid-template-columns: minmax(26rem, 5fr) 8fr;
  max-width: 100rem;
  min-height: 100dvh;
  margin-inline: auto;
}

.text-page {
  display: flex;
  flex-direction: column;
  gap: 1.1rem;
  min-width: 0;
  padding: 1.5rem 2.25rem;
  border-right: 1px solid var(--rule);
  background: linear-gradient(to left, #5a40141c, transparent 1.75rem);
}

.running-head {
  color: var(--red);
  font-size: 0.78rem;
  font-weight: normal;
  letter-spacing: 0.16em;
  line-height: 1.5;
  text-transform: uppercase;
}

h1 { font-size: clamp(1.9rem, 2.9vw, 2.7rem); line-height: 1.2 }
.lead { color: var(--faded); font-size: 1rem; font-style: italic }

.masthead button { margin-top: 0.5rem; border: 1px solid var(--red); background: none; color: var(--red) }
.masthead button:hover { background: var(--red); color: var(--slip) }

/* This heading takes the focus only so that a screen reader follows the key. */
#step { outline: 0 }

/* Choosing a line goes back to the page's top, but on a phone the title would waste room. */
#slip { scroll-margin-top: 25rem }
#whole-step { scroll-margin-bottom: 0.75rem }

/* Stet moves notices into an open dialog, where they'd lie over its controls. A phone has no room
   for both, so they wait until it's closed. */
dialog[open] :is(.toasts, #notices) { display: none }

@keyframes arrive { from { opacity: 0; translate: 0 0.4rem } }

@media (width < 56rem) {
  .guide { grid-template-columns: 100%; gap: 0.8rem; align-content: start; padding: 1rem }
  .text-page { display: contents }
  .lines { order: 1 }
  #slip { scroll-margin-top: 0.75rem }
  .lead { font-size: 0.9rem }
}

@media (prefers-reduced-motion: reduce) {
  * { animation: none !important; transition: none !important }
}
