// The letterer's words, stacked in rows and centered on the origin.
import unicode
import ./geometry { Point, Rect }
import ./pen {
  PathPoint, Typeset, Writing, can_write_by_hand, cap_height, set_in_type, write_by_hand,
}
import ./stacking { stack }
import ./text_flow { TextFlow }

const row_pitch = 156

// `lean` is how far the top of a capital is to the right of its foot.
pub table Slant | lean: Int {
  upright       | 3
  italic        | 20
}

// `corner` is where the top left of the writing was put.
pub type Row {
  pub readonly text: Text,
  pub readonly path: List<PathPoint>,
  pub readonly typeset: List<Typeset>,
  pub readonly box: Rect,
  pub readonly flow: TextFlow,
  is_by_hand: Bool,
  corner: Point,
  slant: Slant,
}
  // The ink is all that the pen writes for this very text, and nothing else.
  claim if @is_by_hand {
    is_placed(write_by_hand(unicode.trim(@text)), @corner, @slant, @path, @typeset)
  } else {
    @path.is_empty() and @typeset.flat_map(piece => piece.text.bytes) == unicode.trim(@text).bytes
  }

  // A curve stays among its points, so this box holds the whole path of the pen.
  claim every point in @path { @box.holds(point.to) }
  claim every piece in @typeset {
    @box.holds(piece.box.top_left()) and @box.holds(piece.box.bottom_right())
  }

// Whether the path and the type are the writing's, shifted to the corner and leaned over.
spec fn is_placed(
  writing: Writing,
  corner: Point,
  slant: Slant,
  path: [PathPoint],
  typeset: [Typeset],
) -> Bool {
  has_path = path.size == writing.path.size and every at, written in writing.path {
    lean = (cap_height / 2 - written.to.y) * slant.lean / cap_height
    path[at].command == written.command
      and path[at].to.x == corner.x + written.to.x + lean
      and path[at].to.y == corner.y + written.to.y
  }

  has_type = typeset.size == writing.typeset.size and every at, written in writing.typeset {
    typeset[at].text == written.text and typeset[at].box.left == corner.x + written.box.left
  }

  has_path and has_type
}

pub fn letter(wording: Str, slant: Slant) -> List<Row> {
  claim result.map(row => row.text).flat_map(text => text.bytes) == wording.bytes

  texts = stack(wording)
  is_by_hand = can_write_by_hand(wording)
  top = -((texts.size - 1) * row_pitch + cap_height) / 2
  flows = wording.split_inclusive('\n').map(TextFlow.of_paragraph)
  var rows = List<Row>(), paragraph = 0
  for at, text in texts {
    rows.push(centered(text, is_by_hand, top + at * row_pitch, slant, flows[paragraph]))
    if text.ends_with("\n") { paragraph += 1 }
  }

  rows
}

fn centered(text: Str, is_by_hand: Bool, top: Int, slant: Slant, flow: TextFlow) -> Row {
  visible = unicode.trim(text)
  writing = if is_by_hand { write_by_hand(visible) } else { set_in_type(visible) }
  left = -writing.width / 2
  path = writing.path.map(point => {
    lean = (cap_height / 2 - point.to.y) * slant.lean / cap_height
    PathPoint { ..point, to: Point { x: left + point.to.x + lean, y: top + point.to.y } }
  })

  typeset = writing.typeset.map(piece => Typeset { ..piece, box: piece.box.moved(left, top) })
  box = Rect { left, top, right: left + writing.width, bottom: top + cap_height }
    .including(path.map(point => point.to))
    .including(typeset.map(piece => piece.box.top_left()))
    .including(typeset.map(piece => piece.box.bottom_right()))
  Row { text, path, typeset, box, flow, is_by_hand, corner: Point { x: left, y: top }, slant }
}

test "rows are centered, one under another, and a space at the end takes no room" {
  rows = letter("Да \nДа-да", :upright)
  expect rows.map(row => row.box) == [
    Rect { left: -68, top: -153, right: 68, bottom: 2 },
    Rect { left: -170, top: 3, right: 170, bottom: 158 },
  ]
}
