import ./sample_scripts { lighthouse }

fn cues_in(script: Str) -> List<Cue> { cues_of(read_script(script)) }

test "a script is read into balloons, whichever line endings it has" {
  script = lighthouse.replace("\n", each("\n", " \t\r\n"))
  expect cues_in(script).map(cue => "{cue.reference()} | {cue.wording}") == [
    "Page 4, panel 1, CAPTION | Midnight.",
    "Page 4, panel 1, JONAS | Mara? It's 12:05 (I think): late.",
    "Page 4, panel 2, MARA (off, faint) | Down here...\nmind the step.",
    "Pages 6-7, GUARD 2 (Radio, shouting) | Get out!",
  ]
}

test "all of a sound effect is left out, and so is a cue without wording" {
  script = "MARA: Hush.\nSFX (off): KRAK\nBOOM\nMARA:\n\nHello?\nJONAS: \u{200b}\nIVO: \u{ad}"
  expect cues_in(script) == [Cue { speaker: "MARA", wording: "Hush." }]
  expect lines_of(:left_out, read_script(script))
    == ["SFX (off): KRAK", "BOOM", "MARA:", "Hello?", "JONAS:", "IVO: \u{ad}"]
}

test "a heading in capitals isn't a cue" { expect cues_in("PANEL 1: A STAIR\nIt's dark.") == [] }

test "only the spaces at a line's ends are dropped, and a line with nothing to see in it is blank" {
  expect cues_in("\u{feff}MARA: One  \t two\u{a0}\n \u{3000}three\n\u{a0}\u{ad}\u{200b}\nShe goes.")
    == [Cue { speaker: "MARA", wording: "One  \t two\nthree" }]
}

type Piece = page(u8) | panel(u8) | speech(Text) | bare_cue | sound | prose(Text) | blank

fn on_one_line(words: Str) -> Text {
  Text.from_chars(words.chars.list().map(it => if it == '\n' or breaks.has(it) { ' ' } else { it }))
}

// This writes a script a line at a time, and so knows what it says without reading it.
test "any script is read as it was written" (pieces: List<Piece>) {
  var script = "", page = "", panel = "", is_speaking = false
  var cues = List<Cue>(), headings = List<Text>(), left_out = List<Text>()
  for at, piece in pieces {
    line: Text = match piece {
      :page(number) => "PAGE {number}: NIGHT"
      :panel(number) => "panel {number}"
      :speech(words) => "{at}. MARA (off): “{on_one_line(words)}”"
      :bare_cue => "MARA (off):"
      :sound => "SFX: BANG"
      :prose(words) => "and {on_one_line(words)}."
      :blank => ""
    }

    script += "\t {line} \n"
    location = "{page}{panel}"
    match piece {
      :page(number) => (page, panel) = ("Page {number}", "")
      :panel(number) => panel = if page == "" { "Panel {number}" } else { ", panel {number}" }
      :speech(words) => {
        wording = "“{on_one_line(words)}”"
        cues.push(Cue { wording, speaker: "MARA", direction: "off", location })
      }
      :bare_cue if pieces.get(at + 1) is some(:prose(_)) =>
        cues.push(Cue { speaker: "MARA", direction: "off", location })
      :prose(_) if is_speaking => {
        edit wording = cues[cues.size - 1].wording
        wording = "{wording}\n{line}".trim_prefix("\n")
      }
      :bare_cue | :prose(_) | :sound => left_out.push(line)
      :blank => {}
    }

    if piece is :page(_) | :panel(_) { headings.push(line) }
    if piece is not :prose(_) { is_speaking = piece is :speech(_) | :bare_cue }
  }

  expect cues_in(script) == cues
  expect lines_of(:heading, read_script(script)) == headings
    and lines_of(:left_out, read_script(script)) == left_out
}

const scraps: List<Text> = [
  "\n",
  "\nÉ",
  "A",
  "é",
  ":",
  ": ",
  "(",
  ")",
  " ",
  "\u{a0}",
  "\u{200b}",
  "\u{c}",
  "1",
  ".",
  "-",
  "\npage",
  "s",
  "twenty",
]

test "however muddled a text is, every line is accounted for" (picks: List<u8>, tail: Text) {
  script = picks.map(pick => scraps[Int(pick) % scraps.size]).join("") + tail
  passages = read_script(script)
  var broken = copy script
  for it in breaks { broken = broken.replace("{it}", "\n") }
  lines = broken.lines().filter(line => is_visible(line))
  kept = passages.flat_map(it => it.lines)
  expect kept.size == lines.size
  for at, line in lines {
    (before, after) = line.cut_text(kept[at])
    expect after is some(rest) and "{before}{rest}".chars.all(it => unseen.has(it))
  }

  for passage in passages {
    if passage.kind is :balloon(cue) { expect passage.lines.join("\n").ends_with(cue.wording) }
  }
}

// Unicode's white space, apart from the line feed, and the zero-width space.
const unseen: List<Char> = "\t\u{b}\u{c}\r \u{85}\u{a0}\u{1680}\u{2000}\u{2001}\u{2002}\u{2003}\u{2004}\u{2005}\u{2006}\u{2007}\u{2008}\u{2009}\u{200a}\u{200b}\u{2028}\u{2029}\u{202f}\u{205f}\u{3000}".chars.list()

const breaks: List<Char> = ['\u{b}', '\u{c}', '\u{2028}', '\u{2029}']

fn pick_from(characters: [Char], picks: [u8]) -> Text {
  Text.from_chars(picks.map(pick => characters[Int(pick) % characters.size]))
}

// Each line's end has something unseen before it and after it, and may be another kind of break.
type Ending { before: List<u8>, other_break: u8?, after: List<u8> }

test "a script reads the same, whatever is unseen at its lines' ends, and whatever breaks them" (
  endings: [Ending; 16],
) {
  spaces = unseen.filter(it => not breaks.has(it))
  lines = lighthouse.lines()
  var script = pick_from(unseen, endings[15].after)
  for at, line in lines {
    Ending { before, other_break, after } = endings[at]

    // Another kind of break counts only between two things that she can see.
    if other_break is some(pick) and line != "" and lines.get(at + 1) is some(next) and next != "" {
      script += "{line}{pick_from(spaces, before)}{pick_from(breaks, [pick])}"
      script += pick_from(spaces, after)
    } else {
      script += "{line}{pick_from(unseen, before)}\n{pick_from(unseen, after)}"
    }
  }

  expect read_script(script) == read_script(lighthouse)
}

test "within the wording a break is an ordinary one, two leave a blank line, and other spaces stay" {
  for it in unseen {
    (once, twice) = (cues_in("MARA: a{it}b"), cues_in("MARA: a{it}{it}b"))
    expect (once + twice).map(cue => cue.wording)
      == if breaks.has(it) { ["a\nb", "a"] } else { ["a{it}b", "a{it}{it}b"] }
  }
}
