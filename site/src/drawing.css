/* Widths are in the balloon's units. Half of the pen and half of the outline have to come to less
   than `clearance` in balloon.stet. */
.specimen {
  --wash: #dfe3c8;
  --fill: #fffefa;
  --letters: var(--ink);
  --pen: 13.5px;
  display: block;
  width: 100%;
  aspect-ratio: 5 / 4;
  outline: 1.5px solid var(--ink);
  outline-offset: -1px;
  background:
    radial-gradient(#2a211a14 28%, transparent 34%) 0 0 / 6px 6px,
    radial-gradient(#2a211a14 28%, transparent 34%) 3px 3px / 6px 6px,
    var(--wash);
  stroke-linecap: round;
  stroke-linejoin: round;
  print-color-adjust: exact;
}

.outline, .bubble { fill: var(--fill); stroke: var(--ink); stroke-width: 11px }
.hand { fill: none; stroke: var(--letters); stroke-width: var(--pen) }
.type { fill: var(--letters); font-family: sans-serif; white-space: pre; unicode-bidi: plaintext }
.aura { fill: none; stroke: #42336b; stroke-width: 76px; stroke-dasharray: 9 30; stroke-linecap: butt }
.squink { fill: var(--fill); stroke: var(--ink); stroke-width: 2.5px }
.music { fill: var(--ink) }

.as-whisper .outline { stroke-dasharray: 36 34 }
.as-distant .outline { stroke-width: 8px }
.as-whisper, .as-distant, .as-muffled { --letters: #5f564d; --pen: 12px }
.as-burst { --pen: 20px; font-weight: bold }
.as-burst .outline { stroke-width: 16px }
.as-burst, .as-song, .as-radio, .as-telepathy, .as-inner_voice { font-style: italic }
.as-telepathy { --fill: #42336b; --letters: #fffefa }
.as-inner_voice { --fill: #d5ecf5 }
.as-caption { --fill: #fbe38a; --wash: #ecdcba }

.as-burst, .as-song { --wash: #f3d5bf }
.as-muffled, .as-radio { --wash: #d3e1dd }
.as-cloud, .as-telepathy, .as-inner_voice { --wash: #e3dae3 }
