import ./lettering { Slant, letter }

// That the words fit is proved. These check that the growing ends, and with a sensible balloon.
fn expect_snug_and_in_panel(wording: Str, slant: Slant, shape: Shape) {
  balloon = Balloon.around(letter(wording, slant), shape)
  expect balloon.outline.all(point => balloon.panel.border.holds(point))
  words = bounds(balloon.rows.flat_map(row => [row.box.top_left(), row.box.bottom_right()]))
  expect balloon.body.width() + balloon.body.height() <= 2 * (words.width() + words.height()) + 900
}

test "any words get a balloon" (wording: Text, slant: Slant, edge: Edge) {
  expect_snug_and_in_panel(wording, slant, Shape { edge, tail: :absent })
}

test "awkward words get a balloon, with any tail" {
  wording = each("", "I", "W".repeat(300), "a\n".repeat(40), "Ça va, Åsa? ".repeat(60), "誰か 👩‍🚀")
  edge: Edge = each(:smooth, :spiked, :jagged)
  for tail in Tail.all {
    expect_snug_and_in_panel(wording, :italic, Shape { edge, tail })
  }
}

test "only an off-panel tail reaches the border" {
  for tail in Tail.all {
    balloon = Balloon.around(letter("Over here!", :upright), Shape { edge: :smooth, tail })
    expect balloon.outline.any(point => point.x == balloon.panel.border.right)
      == (tail == :to_border)
    expect balloon.outline.all(point => balloon.body.holds(point)) == (tail is :absent | :bubbles)
  }
}
