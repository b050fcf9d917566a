// Reads a pasted script into its balloons, its headings and what's left out.
import unicode
import ./cue { Cue }
import ./cue_line { CueLine }
import ./headings { Heading, Location }
import ./spaces { is_visible }

pub type Kind = balloon(Cue) | heading | left_out

// Some of the script's text lines, and what they were taken for.
pub type Passage { pub readonly lines: List<Text>, pub readonly kind: Kind }
  claim if @kind is :balloon(cue) { cue.has_words() and is_taken_from(cue, @lines) }

// The wording is the words on the cue's own line, if it has any, and then all the other lines.
spec fn is_taken_from(cue: Cue, lines: [Text]) -> Bool {
  lines.size > 0
    and CueLine.read(lines[0]) is some(opening)
    and cue.speaker == opening.speaker
    and cue.direction == opening.direction
    and cue.wording
      == if opening.words.is_empty() {
        lines[1..].join("\n")
      } else {
        ([opening.words] + lines[1..]).join("\n")
      }
}

pub fn read_script(script: Str) -> List<Passage> { read_lines(text_lines(script)) }

// A line is trimmed before it's cut, or a form feed at its start would make a blank line, which
// would end the balloon above.
fn text_lines(script: Str) -> List<Text> {
  script.lines().flat_map(line => {
    unicode.split_where(trim_unseen(line), is_line_break).map(part => "{trim_unseen(part)}")
  })
}

fn trim_unseen(line: Str) -> Str {
  unicode.trim_where(line, it => it.is_space() or it == '\u{200b}')
}

// Text from a PDF or an email may have these.
fn is_line_break(character: Char) -> Bool {
  character is '\u{b}' | '\u{c}' | '\u{2028}' | '\u{2029}'
}

fn read_lines(lines: [Text]) -> List<Passage> {
  // Each line that isn't blank is in exactly one passage, as it was, and in order.
  claim result.flat_map(passage => passage.lines) == lines.filter(line => is_visible(line))

  var passages = List<Passage>(), location = Location {}, at = 0
  while at < lines.size {
    invariant 0 <= at <= lines.size
    invariant passages.flat_map(passage => passage.lines)
      == lines[..at].filter(line => is_visible(line))

    var end = at + 1
    if is_visible(lines[at]) {
      var kind = Kind.left_out
      if Heading.read(lines[at]) is some(heading) {
        location = location.after(heading)
        kind = :heading
      } else if CueLine.read(lines[at]) is some(opening) {
        while end < lines.size and carries_on(lines[end]) {
          invariant at < end <= lines.size
          invariant lines[..end].filter(line => is_visible(line))
            == lines[..at].filter(line => is_visible(line)) + lines[at..end]

          end += 1
        }

        kind = kind_of(opening, lines[at + 1..end], location)
      }

      passages.push(Passage { lines: lines[at..end], kind })
    }

    at = end
  }

  passages
}

fn carries_on(line: Str) -> Bool {
  is_visible(line) and Heading.read(line) is none and CueLine.read(line) is none
}

fn kind_of(opening: CueLine, more: [Text], location: Location) -> Kind {
  CueLine { speaker, direction, words } = opening
  wording = if words.is_empty() { more.join("\n") } else { ([words] + more).join("\n") }
  cue = Cue { wording, speaker, direction, location: location.name() }
  if speaker == "SFX" or not cue.has_words() { :left_out } else { :balloon(cue) }
}

pub fn cues_of(passages: [Passage]) -> List<Cue> {
  passages.filter_map(it => if it.kind is :balloon(cue) { some(cue) } else { none })
}

pub fn lines_of(kind: Kind, passages: [Passage]) -> List<Text> {
  passages.filter(it => it.kind == kind).flat_map(it => it.lines)
}
