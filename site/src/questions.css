.key { margin: 0; padding: 0; list-style: none; counter-reset: question }
.key > li { position: relative; margin: 0; padding-left: 1.9rem; counter-increment: question }

.key > li::before {
  content: counter(question) ".";
  position: absolute;
  left: 0;
  color: var(--red);
  font-weight: bold;
}

.answered { border-bottom: 1px solid var(--rule); line-height: 2rem }
.answered button { display: flex; width: 100%; align-items: baseline; line-height: inherit }
.topic { flex: 0 0 4.8rem; color: var(--faded); font-style: italic; text-transform: capitalize }
.reply { display: flex; flex-wrap: wrap; gap: 0 0.6rem; align-items: baseline }
.mark { color: var(--red); font-size: 0.8rem; font-style: italic; line-height: 1.3rem }

.change {
  display: flex;
  gap: 0.3rem;
  align-items: center;
  align-self: center;
  margin-left: auto;
  color: var(--faded);
  font-size: 0.85rem;
}

.answered button:hover .change { color: var(--red); text-decoration: underline }
.unknown .given, .choice.unknown { color: var(--blue); font-style: italic }

.asking { padding-block: 0.7rem; font-size: 1.4rem; line-height: 1.25; animation: arrive 0.3s }
.asking:first-child { padding-top: 0 }
.asking:last-child { padding-bottom: 0 }
.asking h2 { font-size: inherit; line-height: inherit }
.supposing { color: var(--blue); font-size: 1rem; font-style: italic; line-height: 1.75rem }

.choices { display: grid; gap: 0.3rem; margin: 0.6rem 0 0 -1.9rem; counter-reset: choice }

.choice {
  display: flex;
  align-items: baseline;
  padding: 0.55rem 0.75rem 0.55rem 0;
  border: 1px solid var(--rule);
  background: #fffcf299;
  font-size: 1.08rem;
  counter-increment: choice;
}

.choice::before {
  content: counter(choice, lower-alpha);
  flex: 0 0 1.85rem;
  color: var(--red);
  font-style: italic;
  text-align: center;
}

/* A printed key runs a row of dots from each answer to where it leads. */
.choice::after {
  content: "";
  flex: 1;
  margin-inline: 0.5rem;
  border-bottom: 2px dotted var(--rule);
}

.outcome { order: 1; color: var(--faded); font-size: 0.9rem; font-style: normal; text-align: end }

.choice.unknown { border: 1px dashed var(--blue); background: none }
.choice:hover, .choice[aria-current="true"] { border-color: currentColor; background: var(--slip) }
.choice[aria-current="true"] { font-weight: bold }

/* It has no box and no row of dots, so that it isn't taken for one more answer. */
.short-cut {
  display: flex;
  flex-wrap: wrap;
  gap: 0 0.5rem;
  align-items: center;
  justify-content: start;
  width: auto;
  margin: 0.2rem 0 0 -1.9rem;
  padding: 0.5rem 0.3rem;
  background: none;
  color: var(--red);
  font-size: 0.95rem;
}

.invitation { font-style: italic; text-decoration: underline; text-underline-offset: 0.2em }
.short-cut:hover { color: var(--ink) }

.short-cut kbd {
  border-color: var(--rule);
  background: var(--slip);
  color: inherit;
  font: italic 1em / 1.1 var(--font-sans);
}
