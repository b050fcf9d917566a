pub const lighthouse = """
  THE LIGHTHOUSE
  PAGE FOUR (two panels)
  Panel 1. A dark stair.
  Note to artist: keep it murky.
  1. CAPTION: Midnight.
  2. JONAS: Mara? It's 12:05 (I think): late.
  3. SFX: KREEEK
  Panel 2
  4. MARA (off, faint):
      Down here...
      mind the step.

  Jonas lifts the lamp.
  PAGES 6-7
  GUARD 2 (Radio, shouting): Get out!
  """

fn cues_in(script: Str) -> List<Cue> { cues_of(read_script(script)) }

test "a script is read into balloons, whichever line endings it has" {
  script = lighthouse.replace("\n", each("\n", " \t\r\n"))
  expect cues_in(script).map(cue => "{cue.heading()} | {cue.wording}") == [
    "Page 4, panel 1, CAPTION | Midnight.",
    "Page 4, panel 1, JONAS | Mara? It's 12:05 (I think): late.",
    "Page 4, panel 2, MARA (off, faint) | Down here...\nmind the step.",
    "Pages 6-7, GUARD 2 (Radio, shouting) | Get out!",
  ]
}

test "all of a sound effect is left out, and so is a cue without wording" {
  script = "MARA: Hush.\nSFX (off): KRAK\nBOOM\nMARA:\n\nHello?\nJONAS: \u{200b}"
  expect cues_in(script) == [Cue { speaker: "MARA", wording: "Hush." }]
  expect lines_of(:left_out, read_script(script))
    == ["SFX (off): KRAK", "BOOM", "MARA:", "Hello?", "JONAS: \u{200b}"]
}

test "a heading in capitals isn't a cue" { expect cues_in("PANEL 1: A STAIR\nIt's dark.") == [] }

test "only spaces and tabs are dropped, and a line with nothing to see in it is blank" {
  expect cues_in("\u{feff}MARA: One  \t two\u{a0}\n \u{3000}three\n\u{a0}\u{200b}\nShe goes.")
    == [Cue { speaker: "MARA", wording: "One  \t two\u{a0}\n\u{3000}three" }]
}

type Piece = page(u8) | panel(u8) | speech(Text) | bare_cue | sound | prose(Text) | blank

// This writes a script a line at a time, and so knows what it says without reading it.
test "any script is read as it was written" (pieces: List<Piece>) {
  var script = "", page = "", panel = "", is_speaking = false
  var cues = List<Cue>(), headings = List<Text>(), left_out = List<Text>()
  for at, piece in pieces {
    line: Text = match piece {
      :page(number) => "PAGE {number}: NIGHT"
      :panel(number) => "panel {number}"
      :speech(words) => "{at}. MARA (off): “{words.replace("\n", " ")}”"
      :bare_cue => "MARA (off):"
      :sound => "SFX: BANG"
      :prose(words) => "and {words.replace("\n", " ")}."
      :blank => ""
    }

    script += "\t {line} \n"
    location = "{page}{panel}"
    match piece {
      :page(number) => (page, panel) = ("Page {number}", "")
      :panel(number) => panel = if page == "" { "Panel {number}" } else { ", panel {number}" }
      :speech(words) => {
        wording = "“{words.replace("\n", " ")}”"
        cues.push(Cue { wording, speaker: "MARA", direction: "off", location })
      }
      :bare_cue if pieces.get(at + 1) is some(:prose(_)) =>
        cues.push(Cue { speaker: "MARA", direction: "off", location })
      :prose(_) if is_speaking => {
        edit wording = cues[cues.size - 1].wording
        wording = "{wording}\n{line}".trim_prefix("\n")
      }
      :bare_cue | :prose(_) | :sound => left_out.push(line)
      :blank => {}
    }

    if piece is :page(_) | :panel(_) { headings.push(line) }
    if piece is not :prose(_) { is_speaking = piece is :speech(_) | :bare_cue }
  }

  expect cues_in(script) == cues
  expect lines_of(:heading, read_script(script)) == headings
    and lines_of(:left_out, read_script(script)) == left_out
}

const scraps: List<Text> = [
  "\n",
  "\nÉ",
  "A",
  "é",
  ":",
  ": ",
  "(",
  ")",
  " ",
  "\u{a0}",
  "1",
  ".",
  "-",
  "\npage",
  "s",
  "twenty",
]

test "however muddled a text is, every line is accounted for" (picks: List<u8>, tail: Text) {
  script = picks.map(pick => scraps[Int(pick) % scraps.size]).join("") + tail
  passages = read_script(script)
  expect passages.sum(it => it.lines.size) == script.lines().count(line => is_visible(line))
  for passage in passages {
    if passage.kind is :balloon(cue) { expect passage.lines.join("\n").ends_with(cue.wording) }
  }
}
