.specimen {
  --wash: #dfe3c8;
  display: block;
  width: 100%;
  height: auto;
  aspect-ratio: 5 / 4;
  outline: 1.5px solid var(--ink);
  outline-offset: -1px;
  background:
    radial-gradient(#2a211a14 28%, transparent 34%) 0 0 / 6px 6px,
    radial-gradient(#2a211a14 28%, transparent 34%) 3px 3px / 6px 6px,
    var(--wash);
  print-color-adjust: exact;
}

.as-burst, .as-off_panel_burst, .as-song, .as-off_panel_song { --wash: #f3d5bf }
.as-muffled, .as-radio { --wash: #d3e1dd }
.as-cloud, .as-telepathy, .as-inner_voice { --wash: #e3dae3 }
.as-caption { --wash: #ecdcba }
