// No proof can say that a drawing looks like its character. So these print the alphabet on a proof
// sheet, for a person to read. If you change a drawing, read the new sheet before you keep it.
// `stet eval -v site/src/alphabet.stet 'proof_sheet()'` gives it as a string.
import unicode
import ./geometry { Point }
import ./proofreader { drawn_accents, drawn_characters, read_strokes }

const approved_sheet: Str = embed "golden/proof_sheet.txt"

const dot_size = 8
const dots_across = 14
const dots_down = 20
const pictures_per_band = 7

data Picture { label: Text, lines: List<Text> }

// Points that are close together along the path of the pen.
pub fn trace_path(path: Str) -> List<Point> {
  strokes = read_strokes(path)
  var points = List<Point>()
  for at, stroke in strokes {
    if stroke.command is not "L" | "Q" { continue }
    (from, bend) = (strokes[at - 1].to, stroke.to)
    to = if stroke.command == "Q" { strokes[at + 1].to } else { bend }
    for step in 0..=100 {
      (a, b, c) = ((100 - step) * (100 - step), 2 * step * (100 - step), step * step)
      x = (a * from.x + b * bend.x + c * to.x).floor_div(10_000)
      y = (a * from.y + b * bend.y + c * to.y).floor_div(10_000)
      points.push(Point { x, y })
    }
  }

  points
}

table block(is_top_inked: Bool, is_bottom_inked: Bool) -> Text {
  true  | true  => "█"
  true  | false => "▀"
  false | true  => "▄"
  false | false => " "
}

// `left` is where x = 0 falls. A dot marks the baseline.
fn picture(label: Str, path: Str, left: Int = 4) -> Picture {
  dots = Set.of(
    trace_path(path)
      .map(point => ((point.x + left).floor_div(dot_size), (point.y + 22).floor_div(dot_size)))
  )
  expect dots.all(((x, y)) => 0 <= x < dots_across and 0 <= y < dots_down)
  lines = List.filled_by(dots_down / 2, line => {
    blocks =
      List.filled_by(dots_across, x => block(dots.has((x, 2 * line)), dots.has((x, 2 * line + 1))))
    "{if line == 7 { "·" } else { " " }} {blocks.join("")}"
  })

  Picture { label, lines }
}

fn pictures() -> List<Picture> {
  drawn_characters.map(it => picture("{it}", drawing(it) else panic("it's drawn")))
    + [picture("I, as a word", barred_i)]
    + drawn_accents.map(
      it => picture("accent of e{it}", accent_drawing(it) else panic("it's drawn"), left: 28)
    )
    + [picture("accent of ģ", turned_cedilla, left: 28)]
}

fn proof_sheet() -> Text {
  all = pictures()
  var lines = List<Text>()
  for band in all.chunks(pictures_per_band) {
    lines.push(
      band
        .map(it => "  {it.label}" + " ".repeat(dots_across - unicode.display_width(it.label)))
        .join("")
    )
    for at in 0..dots_down / 2 { lines.push(band.map(it => it.lines[at]).join("")) }
  }

  lines.map(line => line.trim_end()).join("\n")
}

test "each character is drawn as it is on the proof sheet" {
  expect proof_sheet().lines() == approved_sheet.lines()
}

test "no two pictures are alike, so any two drawings that were swapped would show" {
  expect Set.of(pictures().map(it => it.lines)).size == pictures().size
}

// A browser stops drawing a path at its first mistake, which would lose the rest of the row.
test "every drawing lifts the pen first, and gives each command just the points that it needs" {
  paths = drawn_characters.filter_map(drawing) + drawn_accents.filter_map(accent_drawing)
  for path in paths + [barred_i] {
    commands = read_strokes(path).map(stroke => stroke.command.pad_end(1, fill: '_')).join("")
    outline = commands.replace("Q_", "L")
    expect outline.starts_with("M") and outline.replace("ML", "").replace("L", "").is_empty()
  }
}
