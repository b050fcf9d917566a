test "a cue has a speaker in capitals, and may have a number, a direction and words" {
  for (line, speaker, direction, words) in [
    ("MARA: No.", "MARA", "", "No."),
    ("3 MARA:\t No.", "MARA", "", "No."),
    ("12.MARA:", "MARA", "", ""),
    (
      "2. JONAS: Mara? It's 12:05 (I think): late.",
      "JONAS",
      "",
      "Mara? It's 12:05 (I think): late.",
    ),
    ("GUARD 2 (Radio, shouting): Get out!", "GUARD 2", "Radio, shouting", "Get out!"),
    ("ÉLODIE (cont'd)\u{a0}:\u{a0}Oui.", "ÉLODIE", "cont'd", "Oui."),
    ("МАРА(off): Нет.", "МАРА", "off", "Нет."),
    ("1. 2ND GUARD: Halt!", "2ND GUARD", "", "Halt!"),
    ("3-D MAN: (sigh) No.", "3-D MAN", "", "(sigh) No."),
    ("DR. O'NEIL & CO. (): HA: HA", "DR. O'NEIL & CO.", "", "HA: HA"),
    ("MARA (NOTE: sad (very), off): Oh :)", "MARA", "NOTE: sad (very), off", "Oh :)"),
  ] {
    expect CueLine.read(line) == CueLine { speaker, direction, words }
  }
}

test "nothing else is a cue" {
  for line in [
    "",
    ":",
    "MARA",
    "McCOY: Hello.",
    "éLODIE: Oui.",
    "Note to artist: keep it murky.",
    "AT 10:30",
    "MARA:Hello.",
    "007: Bond.",
    "3. (OFF): Hello.",
    "MARA (off: Hello.",
    "MARA (off) (faint): Hello.",
    "太郎: はい",
  ] {
    expect CueLine.read(line) is none
  }
}
