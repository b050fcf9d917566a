.plate {
  --gutter: 1rem;
  --legend: 3.9rem;
  --most-columns: 5;
  --most-height: max(33rem, 100dvh - 12rem);
  position: sticky;
  top: 0;
  align-self: start;
  padding: 1.5rem 2rem;
  overflow: clip;
  container-type: inline-size;
}

/* Until something has been ruled out, the specimens can have the room that the list will take. */
.seats:has(+ .hint) { --spare-height: 3.5rem }

header {
  display: flex;
  flex-wrap: wrap;
  gap: 0 1rem;
  align-items: baseline;
  justify-content: space-between;
  margin: 0 calc(var(--gutter) / 2) 1rem;
  padding-bottom: 0.3rem;
  border-bottom: 3px double var(--rule);
}

.tally { font-size: 1rem; font-style: italic }

/* Seats are placed by arithmetic and not by a grid, so that they can glide and grow as others go.
   Up to eight take two rows and more take three, if the plate is wide enough. The rows are as even
   as they can be. A short window scrolls before a seat gets too narrow for its name. */
.seats, .seat {
  --fewest-rows: clamp(min(var(--count) / 2, 2), var(--count) / 4, 3);
  --rows: round(up, max(var(--fewest-rows), var(--count) / var(--most-columns)), 1);
  --columns: round(up, var(--count) / var(--rows), 1);
  --row-room: calc((var(--most-height) + var(--spare-height, 0px)) / var(--rows));
  --width-in-view: calc((var(--row-room) - var(--legend)) * 1.25 + var(--gutter));
  --width: min(100cqw / var(--columns), max(var(--width-in-view), 8.5rem));
  --height: calc((var(--width) - var(--gutter)) * 0.8 + var(--legend));
  --glide: 0.6s cubic-bezier(0.5, 0, 0.2, 1) 0.15s;
}

.seats {
  position: relative;
  height: calc(var(--rows) * var(--height));
  margin: 0;
  padding: 0;
  list-style: none;
  transition: height var(--glide);
}

.seat {
  --row: round(down, var(--position) * var(--rows) / var(--count), 1);
  --row-start: round(up, var(--row) * var(--count) / var(--rows), 1);
  --row-end: round(up, (var(--row) + 1) * var(--count) / var(--rows), 1);
  --column: calc(var(--position) - var(--row-start));
  --in-row: calc(var(--row-end) - var(--row-start));
  position: absolute;
  top: calc(var(--row) * var(--height));
  left: calc(50cqw + (var(--column) - var(--in-row) / 2) * var(--width));
  width: var(--width);
  margin: 0;
  padding-inline: calc(var(--gutter) / 2);
  transition: top var(--glide), left var(--glide), width var(--glide), opacity 0.45s ease-in, transform 0.45s ease-in, visibility 0.45s;
}

.seat button {
  display: block;
  width: 100%;
  padding: 0;
  background: none;
  cursor: zoom-in;
  transition: opacity 0.25s, translate 0.15s;
}

.seat button:hover { translate: 0 -3px }

.doubtful button { opacity: 0.35; transition-delay: 0.3s }
.gone { visibility: hidden; opacity: 0; transform: translateY(4rem) rotate(7deg) scale(0.85) }
.gone:nth-child(odd) { transform: translateY(5rem) rotate(-9deg) scale(0.85) }

.legend {
  display: block;
  padding-top: 0.3rem;
  font-size: clamp(0.82rem, var(--width) / 11.5, 1rem);
  line-height: 1.15;
  text-align: center;
}

.legend b { margin-right: 0.4em; color: var(--red) }
.name { font-weight: bold }

.legend small {
  display: block;
  margin-top: 0.1rem;
  color: var(--faded);
  font-size: 0.88em;
  font-style: italic;
  line-height: inherit;
}

.ruled-out, .hint {
  margin: 0 calc(var(--gutter) / 2);
  padding: 0.5rem 0 0;
  border-top: 1px solid var(--rule);
  color: var(--faded);
  font-size: 0.9rem;
  list-style: none;
  text-align: center;
}

.ruled-out li { margin: 0 }

@media (width < 56rem) {
  .plate {
    position: static;
    margin-inline: -0.25rem;
    padding: 0;
    --gutter: 0.5rem;
    --most-height: 100rem;
  }
}

@container (width < 43rem) {
  .seats { --most-columns: 4 }
  .legend { font-size: 0.82rem }
}

@container (width < 34rem) {
  .seats { --most-columns: 3 }
}
